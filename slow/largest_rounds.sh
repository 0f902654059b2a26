#!/bin/sh
# Ranks all 2,000 applications, and then plays a round with the largest panel. Each takes minutes.
# Set PROGRAM to the built server's full path, and PORT to a free port.
set -e
script=$(cd "$(dirname "$0")/../test" && pwd)/large_round.py
folder=$(mktemp -d)
trap 'rm -r "$folder"' EXIT
cd "$folder"
DATA=longest "$script" 2000 3
DATA=widest "$script" 10 99
