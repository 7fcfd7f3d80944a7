#!/bin/sh
# Runs the built program, $PROGRAM, on large and lopsided inputs. Work that grew with the square of
# their size would run into the time limit.
set -eu

repeat() { yes -- "$2" | head -n "$1"; }
repeat_in_line() { repeat "$1" "$2" | tr -d '\n'; }

run() { timeout 60 "$PROGRAM" --tickets tickets --today 2027-01-09 "$@"; }

# A third argument is an answer file.
expect_totals() {
  run "$1" ${3:+--answers "$3"} > out
  totals=$(tail -n 1 out)
  [ "$totals" = "$2 as of 2027-01-09" ] || { echo "$1: expected $2, but got $totals"; exit 1; }
}

seq 100000 | sed 's/$/ closed/' > tickets

seq 200000 | sed 's|.*|f("// TODO: no") // TODO(ann): drop after 2026, once #& closes|' > many.c
expect_totals many.c '100000 due, 0 waiting, 100000 unclear'
grep -qxF '    many.c:200000 [ann]' out

# A quiet run prints that report without its unclear section.
{ sed '/^UNCLEAR/,$d' out; tail -n 1 out; } > due
run many.c --quiet > out
cmp due out

{ echo '// TODO: once #1'; seq 100000 | sed 's|.*|// and #&|'; } > long.c
expect_totals long.c '1 due, 0 waiting, 0 unclear'

repeat_in_line 200000 'a="b";/* TODO: by 2030-01-01 */' > minified.js
expect_totals minified.js '0 due, 200000 waiting, 0 unclear'

{ printf '// TODO('; repeat_in_line 100000 'Ann '; printf '): '; repeat_in_line 100000 'after (#1. and '; } > odd.c
expect_totals odd.c '0 due, 0 waiting, 1 unclear'

{ repeat 100000 '// Once a'; printf '// TODO: after 2020. '; repeat_in_line 100000 'Remove 3 - '; } > wordy.c
expect_totals wordy.c '0 due, 0 waiting, 1 unclear'

{ repeat 100000 '// a'; repeat 100000 '// Cleanup:'; echo '// When #1 closes:'; repeat 100000 '// TODO: by 2020-01-01'; } > headed.c
expect_totals headed.c '0 due, 0 waiting, 100000 unclear'

echo 'yes "When #1 closes:"' > heading.txt
expect_totals headed.c '100000 due, 0 waiting, 0 unclear' heading.txt

# Each question is answered, whether there's one for each reminder or one for them all.
seq 100000 | sed 's|.*|// TODO: once client & nods, once QA agrees|' > asked.c
run asked.c --questions | sed 's/^?/yes/' > answers.txt
expect_totals asked.c '100000 due, 0 waiting, 0 unclear' answers.txt

seq 100000 | sed 's|.*|no asked.c:& "QA agrees"|' > lines.txt
expect_totals asked.c '0 due, 100000 waiting, 0 unclear' lines.txt

# Each answered wording has a line above and a line below to be asked about, in both ways to read SQL.
seq 100000 | awk '{ print "-- Once client " $1 " nods,\n-- TODO: tidy\n--\n-- Only if QA agrees.\n\\g" }' > beside.sql
echo 'yes "TODO: tidy"' > whole.txt
run beside.sql --answers whole.txt --quiet > out 2>&1
[ ! -s out ] || { echo "expected a quiet run to print nothing, but got: $(head out)"; exit 1; }
{ cat whole.txt; run beside.sql --answers whole.txt --questions | sed 's/^?/yes/'; } > lines.txt
expect_totals beside.sql '100000 due, 0 waiting, 0 unclear' lines.txt

# One reminder takes all of those answers.
{ echo '// TODO: once QA agrees'; seq 100000 | sed 's|.*|// and once client & nods|'; } > asked.c
expect_totals asked.c '1 due, 0 waiting, 0 unclear' answers.txt

# Any line above may open a condition, and the part below has all of its lines.
{ echo '// a'; repeat 100000 '// if a'; repeat 100000 '// ('; echo '// TODO: by 2020-01-01'; } > above.c
expect_totals above.c '1 due, 0 waiting, 0 unclear'

{ echo '// Keep a'; cat above.c; echo '//'; echo '// Once a'; repeat 100000 '// b'; } | sed '200000s/$/ until a/' > around.c
run around.c --questions | sed 's/^?/yes/' > lines.txt
[ "$(grep -c '^yes' lines.txt)" = 2 ] || { echo "expected a question about each side"; exit 1; }
expect_totals around.c '1 due, 0 waiting, 0 unclear' lines.txt

{ echo '// TODO: once #1'; seq 100000 | sed 's|.*|// and #&, but before 2030|'; } > deadlines.c
expect_totals deadlines.c '1 due, 0 waiting, 0 unclear'

repeat 100000 'DELIMITER $$
-- TODO: by 2020-01-01
END$$
DELIMITER ;
DO $$ -- TODO: no $$' > procedures.sql
expect_totals procedures.sql '20000 due, 0 waiting, 0 unclear'

# A quiet run looks for a marker in all that follows an unclosed string.
{ echo "select [it's]"; repeat 200000 'a -- b'; repeat_in_line 200000 '--/*'; echo; } > open.sql
run open.sql --quiet > out 2>&1
[ ! -s out ] || { echo "expected a quiet run to print nothing, but got: $(head out)"; exit 1; }
echo 'a -- todo: b' >> open.sql
run open.sql --quiet 2>&1 | grep -qF 'open.sql:1: a string'

{ repeat_in_line 100000 "<a>it's{("; printf '/* TODO: by 2020-01-01 */'; repeat_in_line 100000 ')}</a>'; } > deep.jsx
expect_totals deep.jsx '1 due, 0 waiting, 0 unclear'

{ repeat_in_line 200000 'a=<T>('; printf '/* TODO: by 2020-01-01 */'; } > generic.tsx
expect_totals generic.tsx '1 due, 0 waiting, 0 unclear'

{ repeat_in_line 200000 '((a]<<'; printf '] # TODO: by 2020-01-01'; } > sums.sh
expect_totals sums.sh '1 due, 0 waiting, 0 unclear'

{ repeat_in_line 500000 'R"'; printf '\n// TODO: by 2020-01-01'; } > raw.cc
expect_totals raw.cc '1 due, 0 waiting, 0 unclear'

# Every language meets a long run of each thing that starts a search for a close or a tag.
mkdir runs
number=0
for opener in 'R"' 'r#' '[=' '--[' '$a' '"' "'" '/[' '/*' '${' '((' '<<' '<a' '</' '<T>(' 'f"{' "q'[" "'\\"; do
  number=$((number + 1))
  repeat_in_line 300000 "$opener" > "runs/$number.cc"
  for type in cs css go java js kt lua py rs sh sql toml ts; do
    cp "runs/$number.cc" "runs/$number.$type"
  done
done
expect_totals runs '0 due, 0 waiting, 0 unclear' 2> err

mkdir tree
for folder in $(seq 50); do
  mkdir "tree/$folder"
  for file in $(seq 100); do echo '# TODO: by 2020-01-01' > "tree/$folder/$file.py"; done
done
expect_totals tree '5000 due, 0 waiting, 0 unclear'
