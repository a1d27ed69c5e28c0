# The release scripts set $package and then source this. It moves to a separate project that has
# added the package, and keeps the exit code in $status. With no #!, it isn't run as a test itself.

work=$(mktemp -d)
trap 'rm -rf "$work"' EXIT
status=0

stet new "$work/app" tool empty > /dev/null
cd "$work/app"
stet add "$package" local/stackeffects > "$work/log" 2>&1 || { cat "$work/log"; exit 1; }

complain() {
  echo "FAILED: $1"
  status=1
}

# Releases src/main.stet. The arguments are what to call it, and then each line that it must print.
expect_release() {
  about=$1
  shift
  if ! { stet release && out/main > "$work/printed"; } > "$work/log" 2>&1; then
    complain "$about"
    cat "$work/log"
  elif ! printf '%s\n' "$@" | diff - "$work/printed"; then
    complain "$about printed the wrong lines"
  fi
}

# The arguments are the declaration of a type Kind, an expression for one that's made from n, and
# any other code that the program is to have.
expect_every_call() {
  cp "$package/test/every_call.stet.in" src/main.stet
  printf '\n%s\n\nfn nth(n: Int) -> Kind { %s }\n' "$1" "$2" >> src/main.stet
  if [ $# -gt 2 ]; then printf '\n%s\n' "$3" >> src/main.stet; fi
  expect_release "every call, with $1" done
}
