#!/bin/sh
# With no mail settings at all, the built server refuses a reminder. That takes a release's build,
# since any other prints its mail instead, as `stet run` does. So no scene can show it, and this
# script only passes with --thorough.
set -eu
. "$(dirname "$0")/helpers.sh"

unset SMTP SMTP_LOGIN MAIL_FROM SITE_URL
start_server ADMIN_EMAIL=admin@example.com ADMIN_PASSWORD=a-password
sign_in admin

ore=$(call admin companies/add '{"name":"Ore","kind":"operator"}')
details="\"name\":\"Osprey\",\"district\":\"North\",\"operator_id\":$ore,\"first_day\":\"2025-01-06\""
osprey=$(call admin mines/add "{\"mine\":{$details}}")

week="{\"mine_id\":$osprey,\"week\":\"2025-01-06\"}"
call admin reminders/send "$week" | grep -qF "This site can't send email yet."
call admin reviews/case_file "$week" | grep -qF '"reminders":[]'
