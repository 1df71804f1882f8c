#!/bin/sh
# Sets up a week for three players who have already joined, and prints the game's id.
# Usage: examples/week.sh URL INSTRUCTOR_TOKEN PLAYER PLAYER PLAYER
#
# Each pair of players meets twice, and some of those passes are false alarms. A dead rocket threatens
# each player once. The panel and the bolt hit nobody who coasts, but lie where dodges lead.
# Change the offsets before you use this on players who may have read it. Do that in a copy: the tests
# play this same week from src/example.tests, so a change here has to be made there too.
set -e
url=$1 token=$2
post() { curl -sS --fail-with-body "$url$1" -H "Authorization: Bearer $token" --json "$2"; }

# place NAME TRACK OFFSET DRIFT FUEL [OPERATOR]
place() {
  reply=$(post "/games/$game/satellites" "{${6:+\"operator\": \"$6\",} \"name\": \"$1\",
    \"track\": \"$2\", \"mark\": 0, \"offset_m\": $3, \"drift_m_per_hour\": $4, \"fuel\": $5}") ||
    { echo "$reply" >&2; exit 1; }
}

reply=$(post /games '{"title": "Three operators and some junk", "tracks": [
  {"name": "polar", "lap_hours": 84, "crossings": [
    {"name": "riga", "mark": 8}, {"name": "oslo", "mark": 30}, {"name": "lima", "mark": 40},
    {"name": "quito", "mark": 58}, {"name": "nome", "mark": 70}]},
  {"name": "tilted", "lap_hours": 84, "crossings": [
    {"name": "cairo", "mark": 16}, {"name": "oslo", "mark": 30}, {"name": "perth", "mark": 44},
    {"name": "delhi", "mark": 52}, {"name": "cork", "mark": 78}]},
  {"name": "equator", "lap_hours": 84, "crossings": [
    {"name": "accra", "mark": 24}, {"name": "perth", "mark": 44}, {"name": "quito", "mark": 58},
    {"name": "bali", "mark": 64}, {"name": "fiji", "mark": 76}]},
  {"name": "junk-1", "lap_hours": 168, "crossings": [
    {"name": "fiji", "mark": 76}, {"name": "cairo", "mark": 100}, {"name": "nome", "mark": 154}]},
  {"name": "junk-2", "lap_hours": 168, "crossings": [
    {"name": "accra", "mark": 108}, {"name": "lima", "mark": 124}, {"name": "delhi", "mark": 136}]},
  {"name": "junk-3", "lap_hours": 168, "crossings": [
    {"name": "riga", "mark": 92}, {"name": "bali", "mark": 148}, {"name": "cork", "mark": 162}]}
]}') || { echo "$reply" >&2; exit 1; }
game=$(echo "$reply" | cut -d '"' -f 4)

place aster polar 0 0 7 "$3"
place birch tilted 400 -10 7 "$4"
place cedar equator -500 -3 7 "$5"
place rocket junk-1 -1600 11 0
place panel junk-2 3600 -44 0
place bolt junk-3 -5500 42 0
echo "$game"
