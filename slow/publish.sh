#!/bin/sh
# Programs that trust a release should be able to assume its claims. Only publishing shows whether
# they can, since it proves each claim again for any importer. Run this from the package's folder.
set -eu

folder=$(mktemp -d)
trap 'rm -rf "$folder"' EXIT
mkdir "$folder/releases"

stet publish "$folder/releases" step_bands 1.0 > "$folder/report" 2>&1 || { cat "$folder/report"; exit 1; }
cat "$folder/report"

if grep -q not-assumed "$folder/report"; then
  echo "FAILED: importers can't assume the claims that are named above"
  exit 1
fi

grep -q "Programs that trust step_bands will assume" "$folder/report"
