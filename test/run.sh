#!/bin/sh
# Tests the output and exit codes of the built program, $PROGRAM. It runs in an empty folder.
set -eu

# Runs a command, saves what it prints in the files out and err, and checks its exit code.
expect_exit() {
  expected_code=$1
  shift
  code=0
  "$@" > out 2> err || code=$?
  if [ "$code" != "$expected_code" ]; then
    echo "$*: expected exit code $expected_code, but got $code: $(cat err)"
    exit 1
  fi
}

expect_text() {
  grep -qF -- "$2" "$1" || { echo "expected '$2' in $1, but got: $(cat "$1")"; exit 1; }
}

cat > in.egg <<'END'
egg 58 by 44
shell white #fff
dye green #0a0 covers white
dye red #c00 covers white green
lines white width 0.6
band to 100% in 8 panels
  ground red green
END
expect_exit 0 "$PROGRAM" in.egg sheet.svg
expect_text out 'Dye order: white > green > red'
expect_text sheet.svg 'Wax what stays green, then dye the egg red.'

sed 's/covers white green/covers white/' in.egg > clash.egg
expect_exit 1 "$PROGRAM" clash.egg sheet.svg
expect_text err 'neither green nor red'

expect_exit 2 "$PROGRAM" missing sheet.svg
expect_text err 'no such file or folder'

# A link doesn't hide the file that it leads to.
cp clash.egg kept
ln -s kept link
expect_exit 2 "$PROGRAM" in.egg link
expect_text err .svg
cmp kept clash.egg

# Devices are written to, and a file that one was sent to loses nothing.
expect_exit 0 "$PROGRAM" in.egg /dev/null
for device in /dev/stdout /dev/stderr /dev/fd/1 /dev/fd/2; do
  echo earlier > log
  "$PROGRAM" in.egg $device >> log 2>&1
  [ "$(head -n 1 log)" = earlier ]
  expect_text log '</svg>'
done

mkdir folder
expect_exit 3 "$PROGRAM" in.egg folder

expect_exit 0 "$PROGRAM" --help
expect_text out usage
