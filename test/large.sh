#!/bin/sh
# Revises an outline of 100,000 paragraphs that each hold a range, in a time that would catch a
# search that had become quadratic.
set -eu

# Runs the program with the arguments after the expected exit code, and saves its report.
expect_exit() {
  expected_code=$1
  shift
  code=0
  timeout 60 "$PROGRAM" "$@" > report || code=$?
  [ "$code" = "$expected_code" ] || { echo "$*: expected exit code $expected_code, but got $code"; exit 1; }
}

expect_reported() {
  grep -qx -- "$1" report || { echo "expected the line '$1' in the report"; exit 1; }
}

awk 'BEGIN {
  print "1 Requirements"
  for (n = 1; n <= 100000; n++) printf "  1.%d Item, per 1.%d through 1.%d\n", n, n, n + 1
}' > approved

# A new paragraph follows every tenth one, and 1.1 moves to the end.
awk 'NR == 2 { first = $0; next }
  { print }
  NR > 1 && (NR - 1) % 10 == 0 { print "  + New" }
  END { print first }' approved > revised

expect_exit 1 approved revised --out numbered
expect_reported 'References: 100000 checked, 10001 to review'
expect_reported '  moved 1.1 to 1.100002'
grep -qx '  1.99990a New' numbered
[ "$(grep -c '^  added ' report)" = 10000 ]

# Revising it again with no edits changes no number.
expect_exit 1 numbered numbered --out again
cmp numbered again
expect_reported 'References: 100000 checked, 1 to review'

# In capitals, a new paragraph follows every one. Then one in small letters follows each of those.
awk '{ print } NR > 1 { print "  + New" }' approved > doubled
expect_exit 1 approved doubled --capitals --out numbered
expect_reported '    gained 1.99999A (added)'
awk '{ print tolower($0) } /A New/ { print "  + Newer" }' numbered > tripled
expect_exit 1 numbered tripled --out again
[ "$(grep -c 'A new$' again)" = 99999 ]
[ "$(grep -c 'b Newer$' again)" = 99999 ]

# A citing document has as many ranges with additions, a word with as many digits, and then
# parentheses that stand in a row, nest deeply or never close.
awk 'BEGIN {
  for (n = 1; n <= 100000; n++) print "Per **1.10.** (Type 1) up to and including item **1.11**."
  for (n = 1; n <= 100000; n++) printf "A1-"
  for (n = 1; n <= 100000; n++) printf "(1) "
  for (n = 1; n <= 100000; n++) printf "(1 "
  for (n = 1; n <= 100000; n++) printf ")"
  for (n = 1; n <= 100000; n++) printf "1 ("
}' > order
expect_exit 1 approved revised order --out numbered
expect_reported 'References: 200000 checked, 110001 to review'

# Another has as many runs of items, and then one run that never ends.
awk 'BEGIN {
  for (n = 1; n <= 100000; n++) print "- 1.10b(1)-(3) to 1.11c(2)-(4)"
  printf "1.1(1)"
  for (n = 1; n <= 100000; n++) printf "-(2)(1)"
}' > order
expect_exit 1 approved revised order --out numbered
expect_reported 'References: 200001 checked, 110002 to review'

# Another has as many ranges in parentheses, half with capitals, and then brackets that hold a word.
awk 'BEGIN {
  for (n = 1; n <= 50000; n++) print "The table (**Item 1.10B** to **Item 1.11**), (1.10AB-11C)."
  for (n = 1; n <= 100000; n++) printf "(item 2.1) "
  for (n = 1; n <= 100000; n++) printf "table (2.1 "
  for (n = 1; n <= 100000; n++) printf ")"
}' > order
expect_exit 1 approved revised order --out numbered
expect_reported 'References: 400000 checked, 110001 to review'

# A whole document has as many paragraphs, half of them in an appendix, and each has a wrapped range.
awk 'BEGIN {
  ORS = "\r\n"
  print "A specification"
  for (half = 0; half < 2; half++) {
    top = half ? "A" : "1"
    print half ? "APPENDIX A" : "1.0 REQUIREMENTS"
    for (n = 1; n <= 50000; n++) print top "." n " Item, per " top "." n " through\r\n " top "." n + 1 "\r\n"
  }
}' > approved
awk '/^[1A]\.[0-9]*5 / { print "++ New\r" } !/^A\.50000 / { print }' approved > revised
expect_exit 1 approved revised --document --out numbered
expect_reported 'References: 100000 checked, 10001 to review'
grep -q '^A.49994a New' numbered
expect_exit 1 numbered numbered --document --out again
cmp numbered again

# Its title page has as many ranges of appendices, and then long runs of letters and of blank lines.
awk 'BEGIN {
  for (n = 1; n <= 100000; n++) print "Per appendices **A** (Type 1) up to and including **B**."
  for (n = 1; n <= 100000; n++) printf "A_"
  for (n = 1; n <= 100000; n++) printf "(X) - "
  printf "; Appendix X"
  for (n = 1; n <= 100000; n++) printf ", Y"
  printf "; "
  for (n = 1; n <= 100000; n++) printf "through X "
  for (n = 1; n <= 100000; n++) print "\r"
  print "Appendix A\nAppendix B"
}' > approved
expect_exit 0 approved approved --document --out numbered
expect_reported 'References: 100000 checked, 0 to review'
cmp approved numbered

# Each of as many indented lines cites a subparagraph, and a new appendix has them all read again.
awk 'BEGIN {
  print "1.0 REQUIREMENTS"
  for (n = 1; n <= 100000; n++) print " 1." n " is below."
  for (n = 1; n <= 100000; n++) print "1." n " Item"
}' > approved
{ cat approved; echo "Appendix +"; } > revised
expect_exit 0 approved revised --document --out numbered
expect_reported 'References: 100000 checked, 0 to review'
