#!/bin/bash
# Checks that the built server keeps a confirmed write when it's killed, and stops on SIGTERM.
# The test runner sets PROGRAM and PORT.
set -e
trap 'kill "$pid" 2> /dev/null || true' EXIT

token=manager-token-0123456789
export MANAGER_TOKENS="ann:$token"

# Starts the server, and opens a connection to it as file descriptor 3.
start_server() {
  rm -f ready && mkfifo ready
  "$PROGRAM" --listen "127.0.0.1:$PORT" --gauges "127.0.0.1:$PORT" > ready &
  pid=$!
  exec 4< ready
  read -r -t 30 _ <&4
  exec 3<> "/dev/tcp/127.0.0.1/$PORT"
  expect_reply "LOGIN $token" 'OK manager'
}

# Sends the request $1, and exits with an error unless the reply begins with the line $2.
expect_reply() {
  printf '%s\n' "$1" >&3
  read -r -t 30 reply <&3
  [ "$reply" = "$2" ] || { echo "$1 gave $reply"; exit 1; }
}

start_server
expect_reply 'DAM burrendong' OK

kill -9 "$pid"
wait "$pid" 2> /dev/null || true
start_server
expect_reply SITES 'OK 1'

kill "$pid"
wait "$pid"
