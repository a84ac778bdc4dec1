# What the scripts that start the built server share. It has no #! line, so it isn't run as a test.

# Takes the name of an archive here, which has data that an earlier release wrote.
unpack_data() {
  mkdir -m 700 data
  tar -xzf "$(dirname "$0")/$1.tar.gz" -C data
}

# Takes any settings, as NAME=VALUE. The server stops when the script ends, if not before.
start_server() {
  env DATA=data "$@" timeout 120 "$PROGRAM" &
  server=$!
  trap stop_server EXIT
  curl -fs --retry 60 --retry-delay 1 --retry-all-errors -o /dev/null "$URL/healthz"
}

stop_server() {
  trap - EXIT
  kill "$server"
  wait "$server" || true
}

# Takes who is calling, the export and its arguments. A refusal is printed too, and then this fails.
call() {
  curl -sS --fail-with-body -b "$1" -c "$1" -H "origin: $URL" -H 'content-type: application/json' \
    -d "$3" "$URL/_calls/$2"
}

# Takes the names of those who are to call.
sign_in() {
  for name; do
    call "$name" account/sign_in "{\"email\":\"$name@example.com\",\"password\":\"a-password\"}" > /dev/null
  done
}

# Prints the admin's download, without its headings.
download() { curl -fsS -b admin "$URL/findings.csv" | tr -d '\r' | tail -n +2; }
