#!/bin/sh
# A stand-in for the outside review. It takes a second, and accepts anything but a quarry.
set -e
brief=$(cat)
sleep 1
case $brief in
  *Quarry*) echo "reject no quarries in this county" ;;
  *) echo accept ;;
esac
