#!/bin/sh
# Checks that the built program, $PROGRAM, changes nothing outside its --out folder.
set -e

# Each of these is named by an argument, which the limits in package.stet would let it edit.
mkdir 0 unused
for file in ./-x^2+c 1 0/window-1.svg unused/window-1.svg notes; do echo mine > "$file"; done
others() { ls -R 0 unused; cat ./-x^2+c 1 0/* unused/* notes; }
before=$(others)

run() { "$PROGRAM" '-x^2+c' --from 0 --to 1 --width 10 -o unused -o out; }
run | grep -q '^Saved 3 files in out.$'
test "$(others)" = "$before"

# A link in the folder isn't followed out of it, to remove or to save.
ln -s ../notes out/window-1.svg
run > /dev/null
test ! -L out/window-1.svg
ln -sf ../1 out/diagram.svg
status=0
run 2> message || status=$?
test "$status $(tail -n 1 message)" = '1 chaos: "out/diagram.svg": access is denied'
test "$(others)" = "$before"
