#!/bin/sh
# Programs that trust a release should be able to assume its claims. Only publishing shows whether
# they can, since it proves each claim again for any importer. Run this from the package's folder.
set -eu

folder=$(mktemp -d)
trap 'rm -rf "$folder"' EXIT
mkdir "$folder/releases"

# Publishing writes package.proved beside the source, so this publishes a copy.
cp -R . "$folder/step_bands"
cd "$folder/step_bands"
stet publish ../releases step_bands 1.0 2>&1 | tee ../report
grep -q "^publish: passed" ../report

if grep -q not-assumed ../report; then
  echo "FAILED: importers can't assume the claims that are named above"
  exit 1
fi

grep -q "Programs that trust step_bands will assume its claims" ../report
