// Reads and writes a `Stored` in the browser's storage, where it takes three keys.
import crc
import json
import storage
import ../rules/examples { Example }
import ../rules/piece { Piece }
import ../rules/stored { Stored }

const saved_key = "piece"
const aside_key = "set aside"

// `is_look` is written as the saved piece's checksum, so that it isn't taken to be about another
// piece. To make the piece hers a tab removes it, which needs no room.
const look_key = "look"

// These only write, and show the warning while either's last write has failed. A slot that has
// failed no longer reads what other tabs store.
live saved = storage.slot(saved_key, Example.rose_window.piece())
live aside = storage.slot(aside_key, List<Piece>())

pub fn read_all() -> Stored {
  piece =
    json.try_decode<Piece>(Storage.get(:local, saved_key) else "") else Example.rose_window.piece()
  Stored {
    saved: piece,
    is_look: Storage.get(:local, look_key) == checksum(piece),
    aside: json.try_decode<List<Piece>>(Storage.get(:local, aside_key) else "") else [],
  }
}

fn checksum(piece: Piece) -> Text { "{crc.crc32(0, piece.code())}" }

pub fn make_saved_piece_hers() { _ = Storage.set(:local, look_key, none) }

// How far a write got. Each of these includes the ones before it.
pub type Written = nothing | additions | saved_piece | everything

// Storage can refuse any part of this, so a piece is stored in its new place before it leaves the
// old. First come the additions to the list, then the saved piece, and last the removals.
pub fn write_all(wanted: Stored, last_read: Stored) -> Written {
  added = wanted.aside.filter(piece => not last_read.aside.has(piece))
  @aside.set(last_read.aside + copy added)
  if @aside.has_failed { return :nothing }

  @saved.set(wanted.saved)
  if @saved.has_failed {
    // The piece that's still saved mustn't be left listed too, or it would open as a twin.
    @aside.set(last_read.aside + added.filter(piece => piece != last_read.saved))
    return :additions
  }

  _ = Storage.set(:local, look_key, if wanted.is_look { checksum(wanted.saved) } else { none })
  @aside.set(wanted.aside)
  if @aside.has_failed { :saved_piece } else { :everything }
}

pub fn write_list(pieces: List<Piece>) { @aside.set(pieces) }
