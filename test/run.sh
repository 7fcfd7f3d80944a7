#!/bin/sh
# Runs the built program, $PROGRAM, on real files with the real clock. It starts in an empty folder.
set -eu

expect_text() {
  grep -qF -- "$2" "$1" || { echo "expected '$2' in $1, but got: $(cat "$1")"; exit 1; }
}

mkdir app
printf '// TODO: by 2020-01-01\n// TODO: by 9000-01-01\n' > app/a.go
ln -s . app/loop
mkfifo app/pipe.go
"$PROGRAM" app > out 2> err
expect_text out '1 due, 1 waiting, 0 unclear'
expect_text err 'link (1), special (1)'

# A link that the user names is followed.
ln -s app linked
"$PROGRAM" linked > out 2> err
expect_text out 'linked/a.go:2'

# However a file is reached, it's reported once. A copy is another file.
ln app/a.go same.go
cp -p app/a.go copy.go
"$PROGRAM" app "$PWD/app" linked app/../app/a.go same.go copy.go > out 2> err
expect_text out '2 due, 2 waiting, 0 unclear'
expect_text out '    app/a.go:1'
expect_text out '    copy.go:1'

# Lost output isn't a success.
status=0
"$PROGRAM" app/a.go > /dev/full 2> err || status=$?
[ "$status" = 3 ] || { echo "expected exit code 3 on a full disk, but got $status"; exit 1; }

# A quiet morning writes nothing to either stream, although files were skipped.
"$PROGRAM" app --quiet --today 2019-12-31 > out 2>&1
[ ! -s out ] || { echo "expected nothing, but got: $(cat out)"; exit 1; }

# Today is the local date. These zones are over a day apart, so they can't both match UTC.
for zone in AAA-14 AAA+12; do
  before=$(TZ=$zone date +%F)
  TZ=$zone "$PROGRAM" app/a.go > out
  grep -qF "as of $before" out || expect_text out "as of $(TZ=$zone date +%F)"
done

"$PROGRAM" --help > out
expect_text out usage
