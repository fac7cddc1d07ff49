# A helper that the scripts beside it share.

# Runs $PROGRAM, and checks that its register has each filing once. Takes the number of filings, and
# then the other options. Leaves the report in the file `out`.
check_register() {
  filings=$1
  shift
  "$PROGRAM" --filings "$filings" "$@" > out
  sed -n '/^Register$/,/^$/p' out | awk '$1 ~ /^[0-9]+$/ { print $2 }' > registered
  listed=$(wc -l < registered)
  distinct=$(sort -u registered | wc -l)
  if [ "$listed" -ne "$filings" ] || [ "$distinct" -ne "$filings" ]; then
    echo "$*: expected $filings filings, but got $listed, of which $distinct are distinct"
    exit 1
  fi
}
