// A piece travels in the part of a link that follows the #, which is never sent to a server.
import codec
import json
import ./piece { Piece }

const prefix = "piece="

pub fn fragment_for(piece: Piece) -> Text { "{prefix}{codec.base64(json.encode(piece))}" }

pub fn is_for_a_piece(fragment: Str) -> Bool { fragment.starts_with(prefix) }

pub fn piece_in(fragment: Str) -> Piece? {
  bytes = try codec.from_base64(try fragment.strip_prefix(prefix))
  json.try_decode<Piece>(try bytes.utf8())
}
