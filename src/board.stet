// How things stand at one moment: the live notices, and who has each of them.
import ./records { Notice, NoticeId, Receipt }
import ./village { HouseholdId, Village }

// What's known of one household. If its phone is connected, `listening_from` is the first notice
// that was published after it connected.
pub data Contact { receipts: List<Receipt>, listening_from: NoticeId? }

// Everything that a board is made from. There's a contact for each household on the map.
pub data Facts { village: Frozen<Village>, notices: Map<NoticeId, Notice>, contacts: List<Contact> }

pub type Standing = sent(is_confirmed: Bool) | uncovered

pub data Listing { household: HouseholdId, standing: Standing }

pub type Board { pub readonly facts: Facts }

pub fn Board.new(take facts: Facts) -> Board { Board { facts } }

// Lists the households that a notice addresses, in the order of the map.
pub fn Board.listings(self, id: NoticeId) -> List<Listing> {
  require @facts.notices.has(id)

  notice = @facts.notices[id]
  var listings = List<Listing>()
  for household, home in @facts.village.households {
    if notice.addresses(home) {
      listings.push(Listing { household, standing: @standing(id, household) })
    }
  }

  listings
}

fn Board.standing(self, id: NoticeId, household: HouseholdId) -> Standing {
  @facts.contacts[household].reached_by(id) else :uncovered
}

// Returns none if the household still needs a knock. A phone that was connected when the notice
// went out is trusted until it confirms or drops. One that connects later has to confirm first, or
// a weak signal would keep taking its door off a volunteer's list.
fn Contact.reached_by(self, id: NoticeId) -> Standing? {
  if @receipts.any(receipt => receipt.notice == id) { return :sent(true) }
  if @listening_from is some(first) and first <= id { :sent(false) } else { none }
}
