// Proves that reading the files can't mislead a planner in these ways.
import ../catalog { Catalog, Value }
import ../grid { Kilovolts }
import ../meaning { is_given, is_given_at, is_machine }
import ../resolve { resolve }
import ../switching { Trial }
import ../topology
import ../voltages { counts_at }

// The harm: one file says that a switch is open, or that equipment is out of service, and the study
// has it conducting anyway, because of what another file says or where the value was put. Only
// `--close` may overrule a position, and nothing may overrule an outage.
pub proof fn what_any_file_opens_never_conducts(
  files: Catalog,
  trial: Trial,
  id: Text,
  value: Value,
) {
  require files.holds(id, value)
  require (value.property == :open and value.text == "true" and trial.positions.get(id) != :closed)
    or (value.property is :in_service | :connected and value.text == "false")

  claim if resolve(files, trial) returns model {
    every item in model.grid.equipment {
      if item.id == id and topology.may_cross(:island, item.role) {
        every at: Size { not item.is_at(at) }
      }
    }
  }
}

// Some file says that the machine is out of service, or that a unit which any file gives it is.
pub spec fn is_stopped_machine(files: Catalog, id: Text) -> Bool {
  files.objects.get(id) is some(machine)
    and is_machine(machine)
    and any other, object in files.objects {
      (other == id
          or any link in machine.values { link.property == :unit and link.text == "#{other}" })
        and any flag in object.values {
          flag.property == :in_service and (flag.text == "false" or flag.text == "0")
        }
    }
}

// The harm: an island counts as supplied because of a machine that can't run. Only a source that's
// attached to a point supplies it.
pub proof fn a_stopped_machine_is_attached_to_nothing(files: Catalog, trial: Trial, id: Text) {
  require is_stopped_machine(files, id)

  claim if resolve(files, trial) returns model {
    every item in model.grid.equipment {
      if item.id == id {
        every at: Size { not item.is_at(at) }
      }
    }
  }
}

// The harm: a source that can't be a motor or a condenser is taken for one, so its island looks
// unsupplied, or else a mode that was meant for some machine is lost without a word.
pub proof fn only_a_machine_has_a_mode(files: Catalog, trial: Trial, id: Text) {
  require files.objects.get(id) is some(object) and object.class != "SynchronousMachine"

  claim if resolve(files, trial) returns model {
    (every item in model.grid.equipment {
      if item.id == id and files.objects[id].kind == :source { item.role == :source }
    }) and if is_given(files.objects[id], :operating_mode) { not model.faults.is_empty() }
  }
}

// The harm: a trial answers another question than the planner's, because a switch that they named
// has stayed where it was, or one that they didn't name has moved.
pub proof fn only_the_named_switches_move(files: Catalog, opened: [Text], closed: [Text]) {
  claim if Trial.of(files, opened, closed) returns trial
      and resolve(files, trial) returns tried
      and resolve(files) returns real {
    every item in tried.grid.equipment {
      if opened.has(item.id) {
        item.role == :switch(:open)
      } else if closed.has(item.id) {
        item.role == :switch(:closed)
      } else {
        every original in real.grid.equipment {
          if original.id == item.id and (original.role is :switch(_) or item.role is :switch(_)) {
            item.role == original.role
          }
        }
      }
    }
  }
}

// Every voltage that the files give at a point counts there.
pub proof fn given_voltages_count(files: Catalog, trial: Trial) {
  claim if resolve(files, trial) returns model {
    every at, point in model.grid.points {
      every voltage: Kilovolts {
        if is_given_at(files.objects, point.id, voltage) { counts_at(model.grid, at, voltage) }
      }
    }
  }
}
