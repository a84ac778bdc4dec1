#!/bin/sh
# With no mail settings at all, the built server refuses a reminder. No scene can show that, since a
# test's build prints its mail instead, as `stet run` does.
set -eu
unset SMTP SMTP_LOGIN MAIL_FROM SITE_URL

DATA=data ADMIN_EMAIL=admin@example.com ADMIN_PASSWORD=a-password timeout 120 "$PROGRAM" &
server=$!
trap 'kill $server; wait $server || true' EXIT
curl -fs --retry 60 --retry-delay 1 --retry-all-errors -o /dev/null "$URL/healthz"

# Takes the export and its arguments.
call() {
  curl -sS -b admin -c admin -H "origin: $URL" -H 'content-type: application/json' \
    -d "$2" "$URL/_calls/$1"
}

call account/sign_in '{"email":"admin@example.com","password":"a-password"}' > /dev/null
ore=$(call companies/add '{"name":"Ore","kind":"operator"}')
details="\"name\":\"Osprey\",\"district\":\"North\",\"operator_id\":$ore,\"first_day\":\"2025-01-06\""
osprey=$(call mines/add "{\"mine\":{$details}}")

week="{\"mine_id\":$osprey,\"week\":\"2025-01-06\"}"
call reminders/send "$week" | grep -qF "This site can't send email yet."
call reviews/case_file "$week" | grep -qF '"reminders":[]'
