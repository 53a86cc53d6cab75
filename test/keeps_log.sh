#!/bin/bash
# Sends the log to the built program, $PROGRAM, in every form and by every route, with -o naming the
# log's own file. Each run has to be refused, and leave that file as it was.
set -u

printf 'one take a\none take b\n' > plain
gzip < plain > zipped
sed s/take/acquire/ plain > foreign
{ echo '# hunting a dangerous circle'; cat plain; } > commented
{ "$PROGRAM" plain --text; cat plain; } > after_report
{ "$PROGRAM" plain; cat plain; } > after_picture
mkfifo fifo

decode() { gzip -dcf | sed s/acquire/take/; }

by_stdin() { decode < log | "$PROGRAM" -o log; }
by_dash() { decode < log | "$PROGRAM" - -o log; }
by_dev_stdin() { decode < log | "$PROGRAM" /dev/stdin -o log; }
by_substitution() { "$PROGRAM" <(decode < log) -o log; }
by_fifo() { decode < log > fifo & "$PROGRAM" fifo -o log; }

# The file only appears after the program has begun to read, since no pipe holds a megabyte.
by_tee() {
  mv log source
  { yes '#' | head -n 500000; decode < source; cp source log; } | "$PROGRAM" -o log
}

status=0
for form in plain zipped foreign commented after_report after_picture; do
  for route in by_stdin by_dash by_dev_stdin by_substitution by_fifo by_tee; do
    cp $form log
    $route 2> err
    code=$?
    wait 3<> fifo  # This frees a writer that's still waiting for a reader.
    if [ $code != 2 ] || ! grep -qF -- --out err || ! cmp -s log $form; then
      echo "$form, $route: exit code $code: $(cat err)"
      status=1
    fi
  done
done

exit $status
