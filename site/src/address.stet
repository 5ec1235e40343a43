// A link holds a whole drawing, in the fragment of the page's address.
import browser
import router
import ./show
import ./snapshot { Snapshot }

const link_prefix = "tank="

pub fn link_to(snapshot: Snapshot) -> Text {
  "{window.location.origin}{window.location.pathname}#{link_prefix}{snapshot.encode()}"
}

// Whether the address is a link, even one that can't be read.
pub fn is_link() -> Bool { router.fragment().starts_with(link_prefix) }

pub fn linked_snapshot() -> Snapshot? {
  Snapshot.decode(try router.fragment().strip_prefix(link_prefix), show.tank.cells.size)
}

// Back then leads to the link again.
pub fn leave_link() { router.push("/") }

// Neither Back nor a reload then leads to the link.
pub fn drop_link() {
  if is_link() { router.replace("/") }
}
