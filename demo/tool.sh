#!/bin/sh
# tool.sh build|join FOLDER MEMORY
#
# Stands in for a real modeling tool, and shows what a wrapper for one has to do. It goes by names:
# "blurred" is never placed, "damaged" crashes a build, "glare" spoils a bridge, and "wet"
# photographs don't match dry ones.
set -eu
cd "$2"

case $1 in
  build)
    if grep damaged photos.txt; then exit 1; fi
    if [ "$(grep -c wet photos.txt)" -gt "$(grep -vc wet photos.txt)" ]; then
      sed '/blurred/d; /wet/!d' photos.txt > model/placed.txt
    else
      sed '/blurred/d; /wet/d' photos.txt > model/placed.txt
    fi
    ;;
  join)
    if grep glare bridge.txt; then exit 3; fi
    sort -u left/placed.txt right/placed.txt > model/placed.txt
    ;;
esac

echo "a model of $(wc -l < model/placed.txt) photographs" > model/mesh.txt
