#!/bin/sh
# Runs the built program on very deep, very wide and very many records.
set -eu
examples=$(dirname "$0")/../examples

# Checks and lays out the records in a file, and expects the check to fail with this verdict. It
# compares linux32 with linux64, or else with the platform that's named third.
expect_verdict() {
  other=$examples/${3:-linux64}.platform
  code=0
  "$PROGRAM" check "$1" "$examples/linux32.platform" "$other" > out || code=$?
  verdict=$(tail -n 1 out)
  if [ "$code" != 1 ] || [ "$verdict" != "$2" ]; then
    echo "$1: expected exit code 1 and '$2', but got $code and '$verdict'"
    exit 1
  fi
  "$PROGRAM" layout "$1" "$other" > layout
}

# One fault at the bottom of 100,000 levels.
awk 'BEGIN {
  print "saved record Save { inner: R100000 }"
  for (n = 100000; n > 0; n--) print "record R" n " { tag: u8, inner: R" n - 1 " }"
  print "record R0 { id: long }"
}' > deep
expect_verdict deep 'FAIL: 1 faulty type.'
grep -q 'In Save, started by R0.id (line 100002)' out

# 100,000 faulty fields in a record, and as many in a union.
awk 'BEGIN {
  for (shape = 0; shape < 2; shape++) {
    print shape ? "saved union U {" : "saved record R {"
    for (n = 1; n <= 100000; n++) print "tag" n ": u8, id" n ": long[" n "]"
    print "}"
  }
}' > wide
expect_verdict wide 'FAIL: 2 faulty types.'

# 50,000 faulty types in one save.
awk 'BEGIN {
  for (n = 0; n < 50000; n++) print "record R" n " { id: long }"
  print "saved record Save {"
  for (n = 0; n < 50000; n++) print "f" n ": R" n
  print "}"
}' > many
expect_verdict many 'FAIL: 50,000 faulty types.'

# 2^50 paths lead to the faulty type, and it's still reported once.
awk 'BEGIN {
  print "record R0 { id: long }"
  for (n = 1; n <= 50; n++) print "saved record R" n " { a: R" n - 1 ", b: R" n - 1 " }"
}' > doubling
expect_verdict doubling 'FAIL: 1 faulty type.'

# One group of 200,000 bit-fields that parts and meets again, and 100,000 that add to a cascade.
awk 'BEGIN {
  print "saved record Long {"
  for (n = 0; n < 50000; n++) print "a" n ": u8:1, b" n ": u16:9, c" n ": u32:30, d" n ": u32:32"
  print "}\nsaved record Many {"
  for (n = 0; n < 100000; n++) print "flag" n ": u32:1, tag" n ": u8"
  print "}"
}' > bits
expect_verdict bits 'FAIL: 2 faulty types.' win64
[ "$(grep -c 'In Long, started by' out)" = 50000 ]
grep -q 'Many.flag99999 (line 150003)$' out

# A bit-field in the last byte that a record may have.
echo 'saved record Save { data: u8[9223372036854775806], low: u8:3, mark: char:5 }' > far
expect_verdict far 'FAIL: 1 faulty type, and 2 fields in the opposite byte order.' console
grep -q '9223372036854775806:3 *5 bits  mark: char:5' layout

# Of two fields that hold one alignment from 100,000 levels down, only the second is mended.
awk 'BEGIN {
  print "saved record Unmended { tag: u32, inner: R100000 align 4 }"
  print "saved record Mended { tag: u32, inner: R100000 align 8 }"
  for (n = 100000; n > 0; n--) print "record R" n " { inner: R" n - 1 " align " 2 ^ (n % 3) " }"
  print "record R0 { stamp: u64 }"
}' > aligned
expect_verdict aligned 'FAIL: 1 faulty type.'
grep -q 'affects Unmended (saved)$' out

# The largest alignment that a field may state.
echo 'saved record Save { id: long align 4611686018427387904, tag: u8 }' > strictest
expect_verdict strictest 'FAIL: 1 faulty type.'
grep -q 'Save: 4611686018427387904 bytes, aligned to 4611686018427387904' layout

# 100,000 levels that each tie for an alignment, which does harm only at the top.
awk 'BEGIN {
  print "saved record Save { tag: u32, inner: R100000 }"
  for (n = 100000; n > 0; n--) print "record R" n " { inner: R" n - 1 ", stamp: u64 }"
  print "record R0 { stamp: u64 }"
}' > tied_deep
expect_verdict tied_deep 'FAIL: 100,001 faulty types.'
[ "$(grep -c 'affects Save (saved)$' out)" = 100001 ]

# 50,000 saves that each get their alignment from 50,000 tied fields, 50,000 levels down.
awk 'BEGIN {
  for (n = 0; n < 50000; n++) print "saved record S" n " { tag: u32, inner: R50000 }"
  for (n = 50000; n > 0; n--) print "union R" n " { a: R" n - 1 ", b: R" n - 1 " }"
  print "record R0 {"
  for (n = 0; n < 50000; n++) print "stamp" n ": u64"
  print "}"
}' > tied_wide
expect_verdict tied_wide 'FAIL: 1 faulty type.'
[ "$(grep -c 'u64 *alignment 4 -> 8$' out)" = 50000 ]
