#!/bin/sh
# README.md's example prints what it shows, apart from times.
set -eu
top=$(dirname "$0")/..
ln -s "$top/demo" demo
ln -s "$PROGRAM" differently
PATH=$PWD:$PATH

# Prints the indented lines of the section with this title.
shown() { sed -n "/^## $1/,/^## /s/^    //p" "$top/README.md"; }

without_times() { sed -E 's/([0-9-]+T)?[0-9:]{8}/TIME/; s/ +[0-9.]+m?s\b/ TIME/g'; }

shown 'Try it' | grep tmp/vacuum > example.sh
sh example.sh > out 2> err || [ $? = 124 ]
differently list --first -r tmp/vacuum | cat tmp/vacuum/6/sheet.txt - | without_times > printed

{ shown 'Try it'; shown 'Did the failures'; } | grep -v -e tmp/ -e '^\.\.\.$' | without_times > expected
[ -s expected ]
if grep -vxFf printed expected; then echo "README.md shows those lines, but they weren't printed"; exit 1; fi
