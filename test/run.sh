#!/bin/sh
# Runs the built program, $PROGRAM, on the example and on the golden files.
set -eu
project=$(dirname "$0")/..
box=$project/examples/box.json

"$PROGRAM" compile "$project/test/golden/every_tag.txt" --box "$box" > out
diff "$project/test/golden/every_tag.json" out

"$PROGRAM" compile "$project/examples/village.txt" --box "$box" > out
python3 -m json.tool out > /dev/null

code=0
"$PROGRAM" compile missing --box "$box" 2> err || code=$?
[ "$code" = 2 ]
grep -q 'no such file or folder' err

# This name is "Zoé" in Latin-1. The default width mustn't make a letter of its last byte.
echo '{"width": 99, "lines": 1, "frames_per_letter": 1, "widths": {}, "default_width": 1,
  "name": {"max_letters": 6}}' > lenient
code=0
"$PROGRAM" compile "$project/examples/village.txt" --box lenient --name "$(printf 'Zo\351')" \
  > out 2> err || code=$?
[ "$code" = 2 ]
grep -q "isn't UTF-8" err

# A full disk mustn't pass for a finished compile.
if [ -w /dev/full ]; then
  code=0
  "$PROGRAM" compile "$project/examples/village.txt" --box "$box" > /dev/full 2> err || code=$?
  [ "$code" = 3 ]
  grep -q 'the output is incomplete' err
fi
