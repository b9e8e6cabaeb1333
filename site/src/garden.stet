// Growth. In each step the nodes give way to what pushes them, and then the links that have had
// room for long enough divide in two.
//
// To have room is to be uncrowded, and so free to grow. The hard limit on how near a line may come
// to anything is its clearance.
import random
import ./drawing { Drawing, has_only_grown }
import ./forces { Reach, feeling_at, narrowest_reach, way_aside, way_out }
import ./geometry { units_per_mm }
import ./grid { Id }
import ./mesh { Node, can_slide }
import ./outline { Outline, Role }
import ./turns {
  at_turn, bends_one, bends_stand, has_only_bent, has_only_slid, never_jumps, slides_stand,
}
import ./vector { Vector, distance }

part brushes
part strands

// A link with room divides after this many steps, at most.
const longest_wait = 450

// A shorter link than this is still spreading out from its last division.
const shortest_to_divide = 85.0

const weakest_push = 1.2
const longest_stride = 20.0

// A crowded node that has kept still for this many steps is only looked at once in as many.
const nap_steps = 8

// A wedged node is shoved once in this many steps, so it has a few tries before growth is over.
const shove_steps = 4 * nap_steps

// After this many steps in which no link had room, growth is over.
const steps_to_settle = 90

// What growth knows about a node, and about the link that follows it.
pub data Bud {
  wait: Int,           // Steps with room that are left until the link divides.
  roomy_at: Int,       // The garden's age when the node last had room.
  fed_until: Int = 0,  // The age at which its food runs out.
  is_crowded: Bool = false,
  still_steps: Int = 0,
}

pub type Garden {
  pub readonly drawing: Drawing,
  pub readonly buds: List<Bud>,
  pub readonly reach: Reach,
  pub readonly age: Int,
  quiet_steps: Int,
  rng: random.Rng,
}
  claim @buds.size == @drawing.mesh.nodes.size

pub fn Garden.new(seed: Int, reach: Reach) -> Garden {
  Garden { drawing: Drawing(), buds: [], reach, age: 0, quiet_steps: 0, rng: random.new(seed) }
}

// Returns false if the line would touch itself or another.
pub fn Garden.plant(edit self, outline: Outline) -> Bool {
  spec count = old @drawing.lines.size
  claim result or identical(self, old self)
  claim if result {
    @drawing.lines.size == count + 1 and @drawing.has_outline(count, outline)
  }

  claim every line in 0..count { is_same_line(old self, line, self, line) }

  if not @drawing.add(outline) { return false }
  while @buds.size < @drawing.mesh.nodes.size {
    @buds.push(Bud { wait: new_wait(edit @rng), roomy_at: @age })
  }

  @quiet_steps = 0
  true
}

pub fn Garden.set_reach(edit self, reach: Reach) {
  claim identical(@drawing, old @drawing)

  @reach = reach
  @quiet_steps = 0
}

// Roughly how far apart neighboring folds end up.
pub fn Garden.fold_mm(self) -> F64 { F64(@reach) * 0.75 / F64(units_per_mm) }

pub fn Garden.is_full(self) -> Bool { @quiet_steps >= steps_to_settle }

// Whether the folds can be narrowed, and some node is free to follow. A wall's never is.
pub fn Garden.can_fold_tighter(self) -> Bool {
  @reach > narrowest_reach and @drawing.is_fixed.has(false)
}

// No node that's now marked as crowded has had a new one put after it.
pub spec fn spares_crowded(before: Garden, after: Garden) -> Bool {
  before.buds.size <= after.buds.size and every id, node in before.drawing.mesh.nodes {
    if after.buds[id].is_crowded { after.drawing.mesh.nodes[id].next == node.next }
  }
}

pub spec fn Garden.nodes(self) -> [Node] { @drawing.mesh.nodes }

pub fn Garden.step(edit self) {
  claim has_only_grown(old @drawing, @drawing)
  claim never_jumps((old self).nodes(), @nodes())
  claim spares_crowded(old self, self)

  @give_way()
  spec moved = @nodes()
  @lengthen()
  proof slides_stand((old self).nodes(), moved, @nodes(), moved.size)
  @age += 1
}

fn Garden.give_way(edit self) {
  spec start = (old self).nodes()
  claim has_only_grown(old @drawing, @drawing)
  claim @nodes().size == start.size
  claim every id, node in start { @nodes()[id].next == node.next }
  claim every id in 0..start.size { has_only_slid(start, @nodes(), id) }

  for id in 0..@buds.size {
    invariant @nodes().size == start.size
    invariant every other, node in start {
      @nodes()[other].next == node.next
        and @nodes()[other].previous == node.previous
        and (other < id or @nodes()[other].at == node.at)
    }

    invariant every earlier in 0..id { has_only_slid(start, @nodes(), earlier) }

    is_napping = @buds[id].still_steps >= nap_steps and (id + @age) % nap_steps != 0
    if is_napping or @drawing.is_fixed[id] { continue }
    feeling = feeling_at(@drawing.mesh, id, @reach)
    push = if feeling.push.length() > weakest_push { some(feeling.push) } else { @shove(id) }
    spec waiting = @nodes()
    has_moved = push is some(way) and yield_to(edit @drawing, id, way)
    proof slides_stand(start, waiting, @nodes(), id)
    prove waiting == at_turn(start, @nodes(), id)

    edit bud = @buds[id]
    bud.is_crowded = feeling.is_crowded()
    if not bud.is_crowded { bud.roomy_at = @age }
    bud.still_steps = if has_moved or not bud.is_crowded { 0 } else { bud.still_steps + 1 }
  }
}

// A straight stretch that's held at both ends can come to rest with its links too short to divide,
// since the pushes along it cancel out. It takes a shove from the side to make it buckle.
fn Garden.shove(self, id: Id) -> Vector? {
  if (id + @age) % shove_steps != 0 { return none }
  next = @drawing.mesh.nodes[id].next
  is_wedged = next != id and distance(@drawing.at(id), @drawing.at(next)) < shortest_to_divide
  if is_wedged { way_aside(@drawing.mesh, id, @reach) } else { none }
}

// A node that can't go where it's pushed may be wedged in a narrow place, so it tries to back out.
fn yield_to(edit drawing: Drawing, id: Id, push: Vector) -> Bool {
  require id < drawing.mesh.nodes.size
  claim has_only_grown(old drawing, drawing)
    and drawing.mesh.nodes.size == old drawing.mesh.nodes.size
  claim if result { can_slide(old drawing.mesh.nodes, id, drawing.at(id)) }
  claim every other, node in old drawing.mesh.nodes {
    drawing.mesh.nodes[other].next == node.next
      and ((result and other == id) or drawing.at(other) == node.at)
  }

  from = Vector.of(drawing.at(id))
  if drawing.move(id, (from + push.limited_to(longest_stride)).nearest_point()) { return true }
  escape = way_out(drawing.mesh, id)
  escape.length() > weakest_push
    and drawing.move(id, (from + escape.limited_to(longest_stride)).nearest_point())
}

// No node has moved or been judged afresh, and only the links with room have changed.
spec fn has_only_divided(before: Garden, after: Garden) -> Bool {
  spares_crowded(before, after) and every id, node in before.nodes() {
    after.nodes()[id].at == node.at
      and after.buds[id].is_crowded == before.buds[id].is_crowded
      and has_only_bent(before.nodes(), after.nodes(), id)
  }
}

// Whether a line's first `count` nodes and their links are as they were.
spec fn is_undivided(before: Drawing, after: Drawing, line: Size, count: Size) -> Bool {
  line < before.lines.size
    and line < after.lines.size
    and before.mesh.nodes.size <= after.mesh.nodes.size
    and count <= before.lines[line].ids.size
    and count <= after.lines[line].ids.size
    and every position in 0..count {
      id = before.lines[line].ids[position]
      after.lines[line].ids[position] == id
        and after.mesh.nodes[id].next == before.mesh.nodes[id].next
    }
}

fn Garden.lengthen(edit self) {
  claim has_only_grown(old @drawing, @drawing)
  claim has_only_divided(old self, self)

  @quiet_steps += 1
  for line in 0..@drawing.lines.size {
    invariant every later in line..@drawing.lines.size {
      is_undivided(old @drawing, @drawing, later, @drawing.lines[later].ids.size)
    }

    // Going backward, a new node doesn't shift the positions that are still to come.
    for position in reverse 0..@drawing.lines[line].ids.size {
      invariant has_only_grown(old @drawing, @drawing) and has_only_divided(old self, self)
      invariant is_undivided(old @drawing, @drawing, line, position)

      id = @drawing.lines[line].ids[position]
      if not @has_room(id) { continue }

      // A link that's held in a narrow place could wait for ever, so it doesn't keep growth going.
      if @quiet_steps > 0 and @drawing.can_divide(id, @middle_after(id).nearest_point()) {
        @quiet_steps = 0
      }

      @buds[id].wait -= if @is_fed(id) { food_boost } else { 1 }
      spec waiting = self
      if @buds[id].wait <= 0 {
        @divide(line, position)
        proof bends_stand((old self).nodes(), waiting.nodes(), @nodes(), id)
      }
    }
  }
}

fn Garden.has_room(self, id: Id) -> Bool {
  next = @drawing.mesh.nodes[id].next
  not @buds[id].is_crowded
    and not @drawing.is_fixed[id]
    and next != id
    and distance(@drawing.at(id), @drawing.at(next)) >= shortest_to_divide
}

fn Garden.middle_after(self, id: Id) -> Vector {
  (Vector.of(@drawing.at(id)) + Vector.of(@drawing.at(@drawing.mesh.nodes[id].next))) * 0.5
}

// The new node is a little off center, or else a straight line would never begin to buckle.
fn Garden.divide(edit self, line: Size, position: Size) {
  require line < @drawing.lines.size, position < @drawing.lines[line].ids.size
  proved require @has_room(@drawing.lines[line].ids[position])
  spec ids = (old @drawing).lines[line].ids
  claim has_only_grown(old @drawing, @drawing)
  claim bends_one((old self).nodes(), @nodes(), ids[position])
  claim every id, bud in old @buds { @buds[id].is_crowded == bud.is_crowded }
  claim every other, kept in old @drawing.lines {
    other == line or @drawing.lines[other].ids == kept.ids
  }

  claim @drawing.lines[line].ids.size >= ids.size
    and every earlier in 0..=position { @drawing.lines[line].ids[earlier] == ids[earlier] }

  id = @drawing.lines[line].ids[position]
  nudge = Vector { x: @rng.float() - 0.5, y: @rng.float() - 0.5 } * 10.0
  middle = @middle_after(id) + nudge
  @buds[id].wait = new_wait(edit @rng)
  if @drawing.insert(line, position, middle.nearest_point()) {
    @buds.push(Bud { wait: new_wait(edit @rng), roomy_at: @age, fed_until: @buds[id].fed_until })
  }
}

fn new_wait(edit rng: random.Rng) -> Int { rng.between(1, longest_wait) }
