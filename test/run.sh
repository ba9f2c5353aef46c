#!/bin/sh
# Runs the built program, $PROGRAM.
set -e

test "$("$PROGRAM" 02xx)" = "0200-0299: 100 numbers"
