// A company, and who holds its votes.
import json { Json }

const id_characters = ascii_set("abcdefghijklmnopqrstuvwxyz0123456789-_")

// Ids have no capitals, so that two spellings can't split one company or market in two.
pub fn is_id(text: Str) -> Bool {
  1 <= text.size <= 64 and text.bytes.all(byte => id_characters.has(byte))
}

pub type CompanyId = Text where is_id(it), "must be 1 to 64 of a-z, 0-9, - and _"
pub type Name = Text where not it.is_blank() and it.size <= 400, "must have 1 to 400 bytes of text"
pub type Votes = Int where 1 <= it <= 1_000_000_000_000_000

pub data Holding is Json { holder: CompanyId, votes: Votes }

// Votes that no holding accounts for belong to small shareholders, who control nothing.
pub data Company { id: CompanyId, name: Name, total_votes: Votes, holdings: List<Holding> }
  where holdings.sum(holding => holding.votes) <= total_votes,
    "has holdings that exceed its total votes"

pub Company is Json

pub spec fn votes_of(holder: CompanyId, holdings: [Holding]) -> Int {
  holdings.sum(holding => if holding.holder == holder { holding.votes } else { 0 })
}

// The holders are in the order that they're listed in.
pub fn votes_by_holder(holdings: [Holding]) -> Map<CompanyId, Int> {
  claim every holder: CompanyId { (result.get(holder) else 0) == votes_of(holder, holdings) }
  claim result.values().sum() == holdings.sum(holding => holding.votes)

  var votes = Map<CompanyId, Int>()
  for holding in holdings { votes.get_or_insert(holding.holder, 0) += holding.votes }
  votes
}
