"""The matches and the shelves that the scripts begin with."""
import hashlib
import json

# These are the matches of site/src/page_helpers.tests, which says what happens in each.
BETWEEN_FRIENDS = "friend-first-10-"
ON_TURN_13 = "echo-first-10-1a0a0b2c3c0a3a0a1b0b1b2a"
ON_TURN_24 = "drip-second-23-1a0b0a2b0a2a1a3a2a3c0a2c3a1c1a0b1a0a0a3a3a1b3z"
FINISHED = "echo-first-10-1a0a0b2c3c0a3a0a1b0b1b2a3c1a3a3b3c0c3a3a0a2a0z1z"

# The winning card has been played, and the match ends by itself.
LAST_CARD_RINGING = ON_TURN_24 + "1"

PLAIN_MOVES = "0a" * 22 + "0z0z"


def shelf_entry(number):
    """The key and the value of a piece between friends, whose deal is its number."""
    played = f"friend-first-{number}-{PLAIN_MOVES}"
    fingerprint = hashlib.sha256(f"{played} false".encode()).hexdigest()[:20]
    value = {"played": played, "is_link": False, "title": ""}
    return f"piece/{number}/{fingerprint}", json.dumps(value, separators=(",", ":"))


def storage_with(match, piece_count):
    return dict(map(shelf_entry, range(1, piece_count + 1)), match=json.dumps(match))
