// Finds what the names in a student's command refer to.
import ./command { Verb }
import ./program { LockId, Program, SemaphoreId, Sync, ThreadId }

pub type Kind = thread | lock | semaphore

// The puzzle has nothing of this kind by that name. `choices` names those that it does have.
pub data UnknownName { kind: Kind, choices: List<Text> }

// A thread goes by its name, or by a first letter that no other thread begins with.
pub fn thread(program: Program, word: Str) -> ThreadId fails UnknownName {
  names = program.threads.map(each => each.name)
  if names.find(word) is some(id) { return id }
  initials = names.map(name => name.first_bytes(1))
  if initials.count(initial => initial == word) == 1 and initials.find(word) is some(id) {
    return id
  }

  fail UnknownName { kind: :thread, choices: names }
}

pub fn sync(program: Program, verb: Verb, name: Str) -> Sync fails UnknownName {
  match verb {
    :lock => :lock(lock(program, name))
    :unlock => :unlock(lock(program, name))
    :wait => :wait(semaphore(program, name))
    :signal => :signal(semaphore(program, name))
  }
}

pub fn lock(program: Program, name: Str) -> LockId fails UnknownName {
  program.locks.find(name) else fail UnknownName { kind: :lock, choices: program.locks }
}

fn semaphore(program: Program, name: Str) -> SemaphoreId fails UnknownName {
  names = program.semaphores.map(each => each.name)
  names.find(name) else fail UnknownName { kind: :semaphore, choices: names }
}
