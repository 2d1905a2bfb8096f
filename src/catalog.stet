// Numbers a bowl's designs from 1, in the dictionary order of their standard forms.
import big { Nat }
import ./bowl { Bowl }
import ./burnside
import ./ring_graph { RingGraph }
import ./rings { Motif, Ring }

pub type Catalog { bowl: Bowl, pub readonly total: Nat }

pub fn Catalog.new(bowl: Bowl) -> Catalog { Catalog { bowl, total: count(bowl, RingGraph(bowl)) } }

fn count(bowl: Bowl, graph: RingGraph) -> Nat { burnside.average(burnside.terms(bowl, graph)) }

// The floor has to be a Lyndon word.
fn Catalog.count_before(self, floor: [Motif]) -> Nat {
  @total.checked_sub(count(@bowl, RingGraph(@bowl, floor))) else panic("a floor added designs")
}

// Returns the number of the design that this ring shows, however it's turned.
pub fn Catalog.number_of(self, ring: Ring) -> Nat {
  require ring.size == @bowl.places, @bowl.first_clash(ring) is none

  // A standard form's shortest unit is a Lyndon word, and no other design starts with it earlier.
  form = @bowl.symmetry.standard_form(ring)
  @count_before(form[..rings.unit_size(form)]).add(Nat.from_u64(1))
}
