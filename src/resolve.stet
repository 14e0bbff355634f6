// Follows the references between a catalog's objects, to make a Grid.
import ./catalog { Catalog, Fault, Object, Value }
import ./cim { Kind, Property }
import ./ends
import ./grid { End, Equipment, Grid, Join, Kilovolts, Link, Point, Position, Role }
import ./meaning {
  all_say, are_distinct, attaches, can_run, fits_its_class, gives_its_voltage, has_both_ends,
  has_each_item, has_each_join, has_each_point, has_its_terminals, has_its_voltage, has_own_voltage,
  has_role, has_sound_service, has_terminal, is_at, is_equipment, is_item_for, is_its_end,
  is_join_for, is_live, is_readable, is_running, is_settled, is_terminal_of, is_tied, is_wired,
  names, names_a_point, needs_unit, refers_to, resolves, ties,
}
import ./switching { Trial, no_trial }

part service, proofs/resolve

// Where there's a fault, the grid leaves out the connection or the value that's in doubt.
pub data Model { grid: Grid, faults: List<Fault>, trial: Trial = no_trial }

// It's filled in one kind of object at a time, each after the kinds that it refers to.
type Resolver {
  files: read Catalog,
  trial: read Trial,
  faults: List<Fault>,
  voltages: Map<Text, Kilovolts> = Map(),  // of base voltages, voltage levels and bays
  points: List<Point> = [],
  point_numbers: Map<Str, Size> = Map(),  // each point's index, by its id
  ends: Map<Str, List<End>> = Map(),      // one for each terminal, by its equipment
}
  claim every id, at in @point_numbers { at < @points.size and @points[at].id == id }
  claim every at, point in @points { @point_numbers.get(point.id) == at }
  claim every id, voltage in @voltages { is_at(@files.objects, id, voltage) }
  claim every point in @points { has_its_voltage(@files.objects, point) }
  claim every owner, given in @ends {
    every end in given { is_its_end(@files.objects, @points, owner, end) }
  }

  claim every method { @faults.size >= old @faults.size }

const container_kinds: List<Kind> = [:voltage_level, :bay, :container]

// What a terminal may belong to.
const owner_kinds: List<Kind> = [:switch, :line, :transformer, :source, :load, :passive, :unknown]

pub fn resolve(files: Catalog, trial: Trial = no_trial) -> Model {
  claim result.trial == trial

  // The grid is what the files say, apart from the trial's positions. Only a fault can leave out an
  // end that they give.
  claim has_each_point(files.objects, result.grid.points)
  claim every point in result.grid.points { has_its_voltage(files.objects, point) }
  claim has_each_join(files.objects, result.grid.points, result.grid.joins)
  claim has_each_item(trial, files.objects, result.grid.equipment)
  claim every item in result.grid.equipment {
    is_wired(files.objects, result.grid.points, item, result.faults.is_empty())
  }

  claim every item in result.grid.equipment {
    gives_its_voltage(files.objects, result.grid.points, item)
  }

  claim every item in result.grid.equipment {
    has_its_terminals(files.objects, result.grid.points, item)
  }

  // Input that's broken or contradictory is always a fault.
  claim if result.faults.is_empty() {
    files.defines_all() and every _, object in files.objects {
      fits_its_class(object) and is_readable(files.objects, object)
    }
  }

  claim every item in result.grid.equipment {
    if item.role == :switch(:closed) and result.faults.is_empty() {
      has_both_ends(files.objects, item.id)
    }
  }

  var resolver = Resolver { files, trial, faults: files.undefined() }
  resolver.add_voltages(:base_voltage)
  resolver.add_voltages(:voltage_level)
  resolver.add_voltages(:bay)
  resolver.add_points()
  joins = resolver.all_joins()
  resolver.add_terminals()
  equipment = resolver.all_equipment()

  for _, object in files.objects { resolver.check_class(object) }

  var faults = resolver.faults
  catalog.sort_faults(edit faults)
  Model { grid: Grid { points: resolver.points, equipment, joins }, faults, trial }
}

// They're sorted, so that no number in the output depends on the order of the input.
fn ids_of(files: Catalog, kinds: [Kind]) -> List<Str> {
  claim every id in result {
    files.objects.get(id) is some(object) and kinds.has(object.kind)
  }

  claim every id, object in files.objects {
    if kinds.has(object.kind) { result.has(id) }
  }

  claim every a in 0..result.size {
    every b in 0..a { result[a] != result[b] }
  }

  files.objects.filter_map((id, object) => if kinds.has(object.kind) { id } else { none }).sorted()
}

fn Resolver.report(edit self, object: Object, message: Str) { @faults.push(object.fault(message)) }

// Returns the id that a property refers to, if that's an object of one of these kinds.
fn Resolver.follow(edit self, object: Object, property: Property, kinds: [Kind]) -> Str? {
  from self
  claim if @faults.is_empty() { resolves(@files.objects, object, property) }
  claim if result is some(id) {
    refers_to(object, property, id)
      and @files.objects.get(id) is some(target)
      and kinds.has(target.kind)
  }

  claim every id, target in @files.objects {
    if refers_to(object, property, id) and kinds.has(target.kind) { result == id }
  }

  id = try object.read(property, edit @faults, value => value.target())
  target = try @check_target(object, property, id, kinds)
  target.id
}

fn Resolver.check_target(
  edit self,
  object: Object,
  property: Property,
  id: Str,
  kinds: [Kind],
) -> read Object? {
  from self

  files = @files
  target = files.find_target(object, property, id, edit @faults) else return none
  if kinds.has(target.kind) { return target }
  @faults.push(object.bad_target(property, id, "is of class {target.class}"))
  none
}

fn Resolver.check_class(edit self, object: Object) {
  claim if @faults.is_empty() { fits_its_class(object) }

  // Nor is a valid class or property ever reported as misplaced.
  claim if fits_its_class(object) { @faults == old @faults }

  for rival in object.rival_classes {
    @report(object, "is of class {object.class}, but is described as {rival}")
  }

  // A value is only read from the kind of object that it belongs to. If its id or the object's
  // class is wrong, it would be lost without a word.
  misplaced = object.values.filter(value => object.placement(value.property) is :misplaced)
  if misplaced.is_empty() { return }
  for done, property in Property.all {
    invariant if Property.all[..done].has(misplaced[0].property) { not @faults.is_empty() }

    value = misplaced.first_where(given => given.property == property) else continue
    @report(object, "has {value.tag()}, but is of class {object.class}")
  }
}

// Such an object connects nothing. It may not be what its definition says, or it has a misplaced
// flag, such as Switch.open on a line, that may have been meant to disconnect it.
fn is_in_doubt(object: Object) -> Bool {
  not object.rival_classes.is_empty() or object.values.any(value => {
    value.property.can_disconnect() and object.placement(value.property) is :misplaced
  })
}

// The flag is true if no file gives it, and otherwise only if they clearly say so.
fn Resolver.read_flag(edit self, object: Object, property: Property) -> Bool {
  claim result == all_say(object, property, true)

  not object.has(property) or object.read(property, edit @faults, value => value.to_bool()) == true
}

// ## Voltages and points

fn Resolver.add_voltages(edit self, kind: Kind) {
  proved require kind is :base_voltage | :voltage_level | :bay
  proved require kind != :voltage_level or @has_voltages_of(:base_voltage)
  proved require kind != :bay or @has_voltages_of(:voltage_level)
  claim @has_checked_all([kind])
  claim @has_voltages_of(kind) and @keeps_voltages(old @voltages)

  files = @files
  ids = ids_of(files, [kind])
  for done, id in ids {
    invariant every past in ids[..done] { @has_checked(files.objects[past]) }
    invariant @keeps_voltages(old @voltages) and every past in ids[..done] { @has_voltage_of(past) }

    object = files.objects[id]
    match kind {
      :base_voltage => @add_base_voltage(object)
      :voltage_level => @inherit_voltage(object, :base_voltage, :base_voltage)
      else => @inherit_voltage(object, :voltage_level, :voltage_level)
    }
  }
}

fn Resolver.add_base_voltage(edit self, base: Object) {
  proved require @is_defined(base) and base.kind == :base_voltage
  claim @has_checked(base)
  claim @has_voltage_of(base.id) and @keeps_voltages(old @voltages)

  base.require_value(:nominal_voltage, edit @faults)
  voltage = base.read(:nominal_voltage, edit @faults, value => value.to_kilovolts()) else return
  @voltages[base.id] = voltage
}

fn Resolver.inherit_voltage(edit self, object: Object, property: Property, parent_kind: Kind) {
  proved require @is_defined(object) and object.placement(property) == :read
  proved require (property == :base_voltage and parent_kind == :base_voltage)
    or (property == :voltage_level and parent_kind == :voltage_level)
  proved require @has_voltages_of(parent_kind)
  claim @has_checked(object)
  claim @has_voltage_of(object.id) and @keeps_voltages(old @voltages)

  parent = @follow(object, property, [parent_kind]) else return
  voltage = @voltages.get(parent) else return
  @voltages[object.id] = voltage
}

fn Resolver.add_points(edit self) {
  proved require @points.is_empty()
  proved require @has_voltages_of(:voltage_level) and @has_voltages_of(:bay)
  claim @has_checked_all([:point])
  claim has_each_point(@files.objects, @points)

  files = @files
  ids = ids_of(files, [:point])
  for done, id in ids {
    invariant every past in ids[..done] { @has_checked(files.objects[past]) }
    invariant @points.size == done and every at in 0..done { @points[at].id == ids[at] }

    @add_point(files.objects[id])
  }
}

fn Resolver.add_point(edit self, object: Object) {
  from object
  proved require @is_defined(object) and object.kind == :point and not @point_numbers.has(object.id)
  proved require @has_voltages_of(:voltage_level) and @has_voltages_of(:bay)
  claim @has_checked(object)

  container = @follow(object, :container, container_kinds)
  voltage = if container is some(id) { @voltages.get(id) } else { none }
  @point_numbers[object.id] = @points.size
  @points.push(Point { id: object.id, name: object.name(), voltage })
}

fn Resolver.all_joins(edit self) -> List<Join> {
  proved require has_each_point(@files.objects, @points)
  claim @has_checked_all([:join])
  claim has_each_join(@files.objects, @points, result)

  files = @files
  ids = ids_of(files, [:join])
  var found = List<Join>()
  for done, id in ids {
    invariant found.size == done
      and every at in 0..done { is_join_for(files.objects[ids[at]], @points, found[at]) }

    found.push(@join(files.objects[id]))
  }

  found
}

fn Resolver.join(edit self, join: Object) -> Join {
  proved require join.kind == :join and has_each_point(@files.objects, @points)
  claim @has_checked(join)
  claim is_join_for(join, @points, result)

  var points = Set<Size>()
  for done, value in join.values {
    invariant every at in points { at < @points.size }
    invariant every at, point in @points {
      points.has(at) == any past in join.values[..done] {
        past.property == :joined_point and names(past, point.id)
      }
    }

    if value.property != :joined_point { continue }
    id = value.target() else {
      @faults.push(join.invalid(value))
      continue
    }

    if @check_target(join, :joined_point, id, [:point]) is not none {
      points.add(@point_numbers[id])
    }
  }

  if points.size < 2 { @report(join, "joins fewer than two points") }
  if is_in_doubt(join) { points.clear() }
  Join { points: points.keys().sorted() }
}

// ## Equipment

fn Resolver.add_terminals(edit self) {
  proved require @ends.is_empty() and has_each_point(@files.objects, @points)
  claim @has_checked_all([:terminal])
  claim every id, object in @files.objects {
    if owner_kinds.has(object.kind) { @has_ends_of(id) }
  }

  files = @files
  ids = ids_of(files, [:terminal])
  for done, id in ids {
    invariant every owner, object in files.objects {
      every at, point in @points {
        if owner_kinds.has(object.kind) {
          @has_end(owner, at)
            == any past in ids[..done] { attaches(files.objects[past], owner, point.id) }
        }
      }
    }

    invariant every owner, object in files.objects {
      every at, point in @points {
        if owner_kinds.has(object.kind) {
          @names_point(owner, at)
            == any past in ids[..done] { ties(files.objects[past], owner, point.id) }
        }
      }
    }

    invariant every owner, object in files.objects {
      if owner_kinds.has(object.kind) { @has_counted(owner, ids[..done]) }
    }

    @add_terminal(files.objects[id])
  }
}

fn Resolver.add_terminal(edit self, terminal: Object) {
  proved require @is_defined(terminal)
    and terminal.kind == :terminal
    and has_each_point(@files.objects, @points)
  claim @has_checked(terminal)
  claim every id, object in @files.objects {
    every at, point in @points {
      if owner_kinds.has(object.kind) {
        @has_end(id, at) == ((old self).has_end(id, at) or attaches(terminal, id, point.id))
          and @names_point(id, at)
            == ((old self).names_point(id, at) or ties(terminal, id, point.id))
      }
    }
  }

  claim every id, object in @files.objects {
    if owner_kinds.has(object.kind) {
      is_added = is_terminal_of(terminal, id)
      @terminal_count(id) == (old self).terminal_count(id) + (if is_added { 1 } else { 0 })
        and @has_loose_end(id)
          == ((old self).has_loose_end(id)
            or (is_added and not names_a_point(@files.objects, terminal)))
    }
  }

  point = @follow(terminal, :point, [:point])
  is_connected = @read_flag(terminal, :connected) and not is_in_doubt(terminal)
  link: Link = match point {
    none => :loose
    some(id) if is_connected => :at(@point_numbers[id])
    some(id) => :disconnected(@point_numbers[id])
  }

  sequence_number =
    terminal.read(:sequence_number, edit @faults, value => (try value.literal()).to_int())
  terminal.require_value(:equipment, edit @faults)
  owner = @follow(terminal, :equipment, owner_kinds) else return
  @ends.get_or_insert(owner, []).push(End { link, terminal: terminal.id, sequence_number })
}

// An object of an unknown class is only equipment if it has a terminal.
fn Resolver.is_equipment(self, object: Object) -> Bool {
  object.kind.is_equipment() or (object.kind is :unknown and @ends.has(object.id))
}

fn Resolver.all_equipment(edit self) -> List<Equipment> {
  proved require every id, object in @files.objects {
    if owner_kinds.has(object.kind) { @has_ends_of(id) }
  }

  proved require @has_voltages_of(:base_voltage)
  claim @has_checked_all(owner_kinds)
  claim has_each_item(@trial, @files.objects, result)
  claim every item in result { is_wired(@files.objects, @points, item, @faults.is_empty()) }
  claim every item in result { @has_checked_ends(item) }
  claim every item in result { gives_its_voltage(@files.objects, @points, item) }
  claim every item in result { has_its_terminals(@files.objects, @points, item) }

  files = @files
  outages = @find_outages()
  ids = ids_of(files, owner_kinds)
  var items = List<Equipment>()
  for done, id in ids {
    invariant every item in items {
      files.objects.get(item.id) is some(object) and is_item_for(@trial, object, item)
    }

    invariant every past in ids[..done] {
      if is_equipment(files.objects[past].kind) {
        any item in items { item.id == past }
      }
    }

    invariant are_distinct(items) and every item in items { ids[..done].has(item.id) }
    invariant every item in items { is_wired(files.objects, @points, item, @faults.is_empty()) }
    invariant every item in items { @has_checked_ends(item) }
    invariant every item in items { gives_its_voltage(files.objects, @points, item) }
    invariant every item in items { has_its_terminals(files.objects, @points, item) }
    invariant every past in ids[..done] { @has_checked(files.objects[past]) }
    invariant every later in done..ids.size { @has_ends_of(ids[later]) }
    invariant @has_outages(outages)

    object = files.objects[id]
    if @is_equipment(object) { items.push(@equipment(object, not outages.has(id))) }
  }

  items
}

fn Resolver.equipment(edit self, object: Object, is_in_service: Bool) -> Equipment {
  proved require @is_defined(object) and (is_equipment(object.kind) or object.kind == :unknown)
  proved require @has_voltages_of(:base_voltage)
  proved require is_in_service == is_running(@files.objects, object)
  proved require not @faults.is_empty() or has_sound_service(@files.objects, object)
  claim @has_checked(object)
  claim is_item_for(@trial, object, result)
  claim has_its_terminals(@files.objects, @points, result)
  claim every at: Size {
    is_declared =
      is_live(object) and can_run(@files.objects, object) and (old self).has_end(object.id, at)
    if result.is_at(at) { is_declared } else { not (is_declared and @faults.is_empty()) }
  }

  claim every at: Size { result.names(at) == (old self).names_point(object.id, at) }
  claim every voltage: Kilovolts {
    (result.voltage == voltage) == has_own_voltage(@files.objects, object, voltage)
  }

  claim if result.role == :switch(:closed) and @faults.is_empty() {
    (old self).terminal_count(object.id) >= 2 and not (old self).has_loose_end(object.id)
  }

  claim every other: Text {
    other == object.id or @ends.get(other) == (old @ends).get(other)
  }

  var own_ends = @ends.swap_remove(object.id) else []
  role = @role(object)
  @check_ends(object, role, own_ends)
  if not is_in_service or is_in_doubt(object) or has_extra_ends(object, role, own_ends) {
    ends.disconnect(edit own_ends)
  }

  ends.arrange(edit own_ends, ends.usual_count(role))
  Equipment {
    id: object.id,
    name: object.name(),
    class: object.class,
    role,
    ends: own_ends,
    voltage: @own_voltage(object),
  }
}

// An outage excuses none of these.
fn Resolver.check_ends(edit self, object: Object, role: Role, given: [End]) {
  claim if @faults.is_empty() { not has_extra_ends(object, role, given) }
  claim if @faults.is_empty() and role == :switch(:closed) {
    given.size >= 2 and every end in given { end.link != :loose }
  }

  if object.kind is :unknown {
    @report(object, "is of class {object.class}, which isn't supported")
  }

  expected = ends.usual_count(role)
  if has_extra_ends(object, role, given) {
    @report(object, "has {given.size} terminals, and should have {expected}")
  }

  has_missing_end = given.size < expected or given.any(end => end.link is :loose)
  if role is :switch(:closed) and has_missing_end {
    @report(object, "is a closed switch with an end that has no point")
  }
}

// Such equipment connects nothing, since any of its terminals could be the stray one.
fn has_extra_ends(object: Object, role: Role, given: [End]) -> Bool {
  given.size > ends.usual_count(role) and object.kind is not :transformer | :unknown
}

// A transformer's ends differ, so its voltage is checked like any other, and then left out.
fn Resolver.own_voltage(edit self, object: Object) -> Kilovolts? {
  proved require @has_voltages_of(:base_voltage)
  claim if @faults.is_empty() { resolves(@files.objects, object, :own_voltage) }
  claim every voltage: Kilovolts {
    (result == voltage) == has_own_voltage(@files.objects, object, voltage)
  }

  base = try @follow(object, :own_voltage, [:base_voltage])
  if object.kind == :transformer { none } else { @voltages.get(base) }
}

fn Resolver.role(edit self, object: Object) -> Role {
  claim has_role(@trial, object, result)

  match object.kind {
    :switch => :switch(@position(object))
    :line => :line
    :transformer => :transformer
    :source => if @is_generating(object) { :source } else { :load }
    :load => :load
    else => :passive
  }
}

// Switch.normalOpen isn't read, since it says where a switch usually is, and not where it is.
fn Resolver.position(edit self, switch: Object) -> Position {
  // This is read even if the trial replaces it, so that a broken or disputed one is still a fault.
  given: Position = match switch.read(:open, edit @faults, value => value.to_bool()) {
    some(true) => :open
    some(false) => :closed
    none => :unknown
  }

  @trial.positions.get(switch.id) else given
}

type Mode = generator | motor | condenser

// A machine that runs as a motor or a condenser can't supply an island.
fn Resolver.is_generating(edit self, source: Object) -> Bool {
  source.placement(:operating_mode) is not :read
    or not source.has(:operating_mode)
    or source.read(:operating_mode, edit @faults, value => Mode.from_name(try value.case_name()))
      == :generator
}
