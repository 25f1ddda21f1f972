#!/bin/sh
# A caller's bug has to panic. A test in Stet can't expect a panic, so this runs a program.
set -eu
stet build tests/misuse.stet -o tmp/misuse

# Takes the rule that has to be named in the panic, and then the program's arguments.
expect_panic() {
  rule=$1
  shift
  if said=$(tmp/misuse "$@" 2>&1); then
    echo "'$*' was accepted"
    exit 1
  fi

  case $said in
    *"$rule"*) ;;
    *) echo "'$*' stopped for another reason: $said"; exit 1 ;;
  esac
}

tmp/misuse lend 64
for size in 0 32 48 63 65 80 128; do
  expect_panic 'memory.size == @segment_size' lend $size
done

tmp/misuse label 0
expect_panic 'the label was made by another heap' label 2

# A label from heap 0 goes to the heap with this id, which has one of the same name.
for id in 1 256 65535; do
  expect_panic 'the label was made by another heap' heap $id
done

# It panics even if there's no room for a block of this size, or the block is too large.
for size in 5 241; do
  expect_panic 'the label was made by another heap' size $size
done
