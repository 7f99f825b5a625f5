#!/bin/sh
# README.md's example has to run as it's shown, and print what README.md says.

set -e
block() { sed -n "/^\`\`\`$1\$/,/^\`\`\`\$/p" README.md | grep -v '^```'; }

# Inside its own folder, the package goes by its bare name.
mkdir -p tmp/readme
block stet | sed 's#^import local/#import #' > tmp/readme/main.stet
block text > tmp/readme/expected
stet run tmp/readme/main.stet > tmp/readme/printed
diff tmp/readme/expected tmp/readme/printed
