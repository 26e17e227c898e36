#!/bin/bash
# A small keyboard-driven catch log to try the buttons on. It adds each fish to the file named in $1.
set -e
records=${1:?usage: catch-log FILE}
species=(Anglerfish "Blue ling" Cod "Greenland halibut" "Greenland shark" Haddock Halibut Ling
  Redfish Saithe Skate "Spotted wolffish" Tusk Whiting Wolffish)
haul=0

# Its three questions read the terminal in three ways: by lines, by a hotkey and with a line editor.
add_fish() {
  for at in "${!species[@]}"; do
    printf '%2d) %-20s' $((at + 1)) "${species[at]}"
    if ((at % 3 == 2)); then echo; fi
  done

  local number='' grade='' weight=''
  until [[ $number =~ ^([1-9]|1[0-5])$ ]]; do read -r -p 'Species (1-15): ' number; done
  until [[ $grade =~ ^[ABC]$ ]]; do read -r -n 1 -p 'Grade (A/B/C): ' grade; echo; done
  until [[ $weight =~ ^[0-9]+(\.[0-9])?$ ]]; do read -r -e -p 'Weight in kg (0.5-99.9): ' weight; done
  echo "$haul,${species[number - 1]},$grade,$weight" >> "$records"
  echo "Logged ${species[number - 1]}, grade $grade, $weight kg"
}

run_haul() {
  haul=$((haul + 1))
  echo "Haul $haul started"
  while printf '\na) Add fish   e) End haul\n' && read -r -p 'Choice: ' choice; do
    case $choice in
      a) add_fish ;;
      e) read -r -p 'End this haul? [y/N] ' sure; if [[ $sure == y ]]; then break; fi ;;
    esac
  done
  echo "Haul $haul ended"
}

while printf '\nb) Begin haul   q) Quit\n' && read -r -p 'Choice: ' choice; do
  case $choice in
    b) run_haul ;;
    q) break ;;
  esac
done
