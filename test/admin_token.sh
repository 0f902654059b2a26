#!/bin/sh
# The built server doesn't start, or touch the disk, without an ADMIN_TOKEN of at least 16 bytes.
set -ex

expect_refusal() {
  status=0
  timeout 10 "$PROGRAM" 2>errors.txt || status=$?
  test "$status" = 2
  grep -q ADMIN_TOKEN errors.txt
  test ! -e data
}

unset ADMIN_TOKEN DATA
expect_refusal

export ADMIN_TOKEN=123456789012345
expect_refusal
