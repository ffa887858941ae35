#!/bin/sh
# Each program in the README has to run, and print the block of text that follows it.
set -eu
folder=tmp/readme
mkdir -p $folder
trap 'rm -rf $folder' EXIT

# Inside the package, it's imported without a scope.
awk -v folder=$folder '
  /^```stet$/ { file = folder "/example" ++count ".stet"; next }
  /^```text$/ { file = folder "/example" count ".txt"; next }
  /^```$/ { file = "" }
  file { sub("scope/gapjoin", "gapjoin"); print > file }
' README.md

for program in $folder/*.stet; do
  stet run "$program" > $folder/printed
  diff "${program%.stet}.txt" $folder/printed
done
