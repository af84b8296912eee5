#!/bin/sh
# Adds the library to another project, and calls it from there.
set -e

library=$(cd "$(dirname "$0")/.." && pwd)
project=$(mktemp -d)
trap 'rm -rf "$project"' EXIT
cd "$project"

stet new caller tool empty
cd caller
stet add "$library" company/trade_in
