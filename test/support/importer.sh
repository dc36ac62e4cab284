# What the scripts that look at the package as an importer share. They start in its folder.
package=$PWD

# Moves to a new project that has added the package, and is removed on exit.
start_importer() {
  project=$(mktemp -d)
  trap 'rm -rf "$project"' EXIT
  cd "$project"
  stet new . tool empty > /dev/null
  stet add "$package" bio/smallseq > /dev/null
}

# Checks that each loop of that project is seen to end. Given --prove, it also runs `stet prove`,
# which can take minutes the first time, so only slow/terminating.sh asks for that.
check_that_it_ends() {
  stet check -v > report 2>&1 || { cat report; exit 1; }
  if grep -e 'may-not-terminate' -e 'to show that this ends' report; then exit 1; fi
  if [ "${1-}" = --prove ]; then stet prove; fi
}

# Prints the signature of each call that an importer can make, with any `require`. Without -v, stet
# doc would give the later ones only by name.
public_calls() {
  stet doc smallseq.stet -v | sed -nE 's| *//.*||; s/^pub ([a-z]+ )?fn //p'
}

# Prints the name in each signature that it reads, without its type.
call_names() { sed -E 's/^([A-Za-z]+\.)?([a-z_0-9]+).*/\2/'; }
