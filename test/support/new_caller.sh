# Makes a program with no main yet, adds the package to it as a user would, and goes to its folder.

set -eu
package=$PWD
work=$(mktemp -d)
trap 'rm -rf "$work"' EXIT

cd "$work"
stet new caller tool > /dev/null
cd caller
rm src/* test/*
sed '/^limits /,$d' package.stet > ../package.stet
mv ../package.stet .
stet add "$package" local/headroom > /dev/null
