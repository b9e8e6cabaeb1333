// Growth. In each step the nodes give way to what pushes them, and then the links that have had
// room for long enough divide in two.
import random
import ./drawing { Drawing, has_only_grown }
import ./forces { Reach, feeling_at }
import ./geometry { units_per_mm }
import ./grid { Id }
import ./outline { Outline }
import ./vector { Vector, distance }

part brushes
part strands

// A link with room divides after this many steps, at most.
const longest_wait = 450

// A shorter link than this is still spreading out from its last division.
const shortest_to_divide = 85.0

const weakest_push = 1.2
const longest_stride = 20.0

// A crowded node that has kept still for this many steps is only looked at once in as many.
const nap_steps = 8

// After this many steps in which no link had room, growth is over.
const steps_to_settle = 90

// What growth knows about a node, and about the link that follows it.
pub data Bud {
  wait: Int,           // Steps with room that are left until the link divides.
  roomy_at: Int,       // The garden's age when the node last had room.
  fed_until: Int = 0,  // The age at which its food runs out.
  is_crowded: Bool = false,
  still_steps: Int = 0,
}

pub type Garden {
  pub readonly drawing: Drawing,
  pub readonly buds: List<Bud>,
  pub readonly reach: Reach,
  pub readonly age: Int,
  quiet_steps: Int,
  rng: random.Rng,
}
  claim @buds.size == @drawing.mesh.nodes.size

pub fn Garden.new(seed: Int, reach: Reach) -> Garden {
  Garden { drawing: Drawing(), buds: [], reach, age: 0, quiet_steps: 0, rng: random.new(seed) }
}

// Returns false if the line would touch itself or another.
pub fn Garden.plant(edit self, outline: Outline) -> Bool {
  if not @drawing.add(outline) { return false }
  while @buds.size < @drawing.mesh.nodes.size {
    @buds.push(Bud { wait: new_wait(edit @rng), roomy_at: @age })
  }

  @quiet_steps = 0
  true
}

pub fn Garden.set_reach(edit self, reach: Reach) {
  @reach = reach
  @quiet_steps = 0
}

// Roughly how far apart neighboring folds end up.
pub fn Garden.fold_mm(self) -> F64 { F64(@reach) * 0.75 / F64(units_per_mm) }

pub fn Garden.is_full(self) -> Bool { @quiet_steps >= steps_to_settle }

pub fn Garden.step(edit self) {
  claim has_only_grown(old @drawing, @drawing)

  @give_way()
  @lengthen()
  @age += 1
}

fn Garden.give_way(edit self) {
  claim has_only_grown(old @drawing, @drawing)

  for id in 0..@buds.size {
    is_napping = @buds[id].still_steps >= nap_steps and (id + @age) % nap_steps != 0
    if is_napping or @drawing.is_fixed[id] { continue }
    feeling = feeling_at(@drawing.mesh, id, @reach)
    target = Vector.of(@drawing.at(id)) + feeling.push.limited_to(longest_stride)
    has_moved = feeling.push.length() > weakest_push and @drawing.move(id, target.nearest_point())

    edit bud = @buds[id]
    bud.is_crowded = feeling.is_crowded()
    if not bud.is_crowded { bud.roomy_at = @age }
    bud.still_steps = if has_moved or not bud.is_crowded { 0 } else { bud.still_steps + 1 }
  }
}

fn Garden.lengthen(edit self) {
  claim has_only_grown(old @drawing, @drawing)

  // A crowded stretch doesn't grow.
  claim every id, bud in old @buds {
    if bud.is_crowded {
      @drawing.mesh.nodes[id].next == (old @drawing).mesh.nodes[id].next
    }
  }

  @quiet_steps += 1
  for line in 0..@drawing.lines.size {
    invariant has_only_grown(old @drawing, @drawing)

    // Going backward, a new node doesn't shift the positions that are still to come.
    for position in reverse 0..@drawing.lines[line].ids.size {
      invariant has_only_grown(old @drawing, @drawing)

      id = @drawing.lines[line].ids[position]
      if not @has_room(id) { continue }
      @quiet_steps = 0
      @buds[id].wait -= if @is_fed(id) { food_boost } else { 1 }
      if @buds[id].wait <= 0 { @divide(line, position) }
    }
  }
}

fn Garden.has_room(self, id: Id) -> Bool {
  not @buds[id].is_crowded
    and not @drawing.is_fixed[id]
    and distance(@drawing.at(id), @drawing.at(@drawing.mesh.nodes[id].next)) >= shortest_to_divide
}

// The new node is a little off center, or else a straight line would never begin to buckle.
fn Garden.divide(edit self, line: Size, position: Size) {
  id = @drawing.lines[line].ids[position]
  (start, end) = (@drawing.at(id), @drawing.at(@drawing.mesh.nodes[id].next))
  nudge = Vector { x: @rng.float() - 0.5, y: @rng.float() - 0.5 } * 10.0
  middle = (Vector.of(start) + Vector.of(end)) * 0.5 + nudge
  @buds[id].wait = new_wait(edit @rng)
  if @drawing.insert(line, position, middle.nearest_point()) {
    @buds.push(Bud { wait: new_wait(edit @rng), roomy_at: @age, fed_until: @buds[id].fed_until })
  }
}

fn new_wait(edit rng: random.Rng) -> Int { rng.between(1, longest_wait) }
