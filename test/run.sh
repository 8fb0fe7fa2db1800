#!/bin/sh
# Tests the output and exit codes of the built program, $PROGRAM. It runs in an empty folder.
set -eu

# Runs a command, saves what it prints in the files out and err, and checks its exit code.
expect_exit() {
  expected_code=$1
  shift
  code=0
  "$@" > out 2> err || code=$?
  if [ "$code" != "$expected_code" ]; then
    echo "$*: expected exit code $expected_code, but got $code: $(cat err)"
    exit 1
  fi
}

expect_text() {
  grep -qF -- "$2" "$1" || { echo "expected '$2' in $1, but got: $(cat "$1")"; exit 1; }
}

printf 'Dish: Soup\nBroth: pick 1\n  Miso\n  Shio\n' > soup.dish
expect_exit 0 "$PROGRAM" soup.dish -o soup.svg
expect_text soup.svg '>Miso<'
expect_exit 0 "$PROGRAM" < soup.dish
diff soup.svg out

expect_exit 2 "$PROGRAM" soup.dish -o soup.dish
expect_text err 'would overwrite'
expect_exit 2 "$PROGRAM" -o soup.dish < soup.dish
expect_text soup.dish 'Dish: Soup'

# Another dish is spared, even behind a link and a great many comments.
{ yes '# A comment' | head -n 100000; echo 'Dish: Stew'; } > stew.dish
ln -s stew.dish stew.svg
expect_exit 2 "$PROGRAM" soup.dish -o stew.svg
expect_text stew.dish 'Dish: Stew'

# A named pipe that gave the dish is refused too, though it holds nothing by then.
mkfifo pipe.dish
timeout 20 sh -c 'cat soup.dish > pipe.dish' &
expect_exit 2 timeout 20 "$PROGRAM" pipe.dish -o pipe.dish
expect_text err 'would overwrite'
wait

# Standard output can be named, whether it's a pipe or a file that's being added to.
"$PROGRAM" soup.dish -o /dev/stdout | diff soup.svg -
echo 'A log' > log
"$PROGRAM" soup.dish -o /dev/stdout >> log
echo 'A log' | cat - soup.svg | diff log -

ln -s loop.svg loop.svg
expect_exit 3 "$PROGRAM" soup.dish -o loop.svg
expect_text err "couldn't write the diagram"

expect_exit 2 "$PROGRAM" missing
expect_text err 'no such file or folder'

printf 'Miso needs Shio\n' | cat soup.dish - > bad.dish
expect_exit 4 "$PROGRAM" --check bad.dish -o bad.svg
printf 'Soup: Miso can never be ordered\nSoup: Shio is in every order\n' | diff - out
"$PROGRAM" bad.dish | diff bad.svg -

# A check whose lines are lost doesn't pass.
expect_exit 3 sh -c '"$PROGRAM" --check soup.dish > /dev/full'
expect_text err "couldn't write the check's lines"

expect_exit 0 "$PROGRAM" --help
expect_text out usage
expect_text out '--check  '
