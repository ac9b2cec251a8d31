// The living actors of one playback, as their conductor sees them.
import error
import json
import net
import sockets
import system
import tasks
import unix
import ./broods { Brood }
import ./cues { Cue }
import ./ledgers { Birth }
import ./scripts { TickMs }
import ./usage { Usage }
import ./zombies

type Member { birth: Birth, line: net.Conn, held: Usage = Usage {} }

pub type Cast {
  listener: net.Conn,
  brood: Brood,                       // the actors whose roles have no parent
  members: Map<Int, Member> = Map(),  // by their roles' positions
}

// `folder` has to be private, since whoever connects to its socket is taken for an actor.
pub fn Cast.open(folder: Path, tick_ms: TickMs) -> Cast {
  claim if succeeds {
    every role: Int { result.held(role) is none }
  }

  Cast { listener: net.listen_at("{folder}/cues"), brood: Brood.new(folder, tick_ms) }
}

// Returns the positions of the roles that are being played, eldest first.
pub fn Cast.living(self) -> List<Int> {
  claim every role: Int { result.has(role) == (@held(role) is not none) }

  @members.keys().sorted()
}

// Returns the usage that an actor last took memory and scratch space for, or none if it isn't
// alive.
pub fn Cast.held(self, role: Int) -> Usage? { @members.get(role)?.held }

// Returns once the new actor is running, so actors are born in the order of these calls.
pub fn Cast.add(edit self, role: Int, parent: Size?) {
  claim before Cast.send(_, elder, cue) { parent == elder and cue == :start_child }
  claim before Brood.start_child(_) { parent is none }
  claim if succeeds {
    every other: Int {
      @held(other) == if other == role { Usage {} } else { (old self).held(other) }
    }
  }

  if parent is some(elder) {
    @send(elder, :start_child)
    @wait_for(elder)
  } else {
    @brood.start_child()
  }

  :ok(line) = tasks.limit_waits(30s, () => Net.accept(@listener)) else fail lost(role)
  :known(peer) = Sockets.peer_credentials(line) else fail lost(role)
  :ok(process) = Machine.process(peer.process) else fail lost(role)
  birth = Birth { pid: peer.process, time: process.start_time else fail lost(role) }
  @members[role] = Member { birth, line }
}

// The actors work at the same time. This returns when all of them are done.
pub fn Cast.cue_together(edit self, orders: Map<Int, Cue>) {
  claim before Cast.send(_, role, cue) { orders.get(role) == cue }
  claim if succeeds {
    every role, cue in orders {
      Cast.send(_, role, cue) returned _ and Cast.wait_for(_, role) returned _
    }
  }

  claim if succeeds {
    every role: Int {
      @held(role) == (orders.get(role)?.usage() else (old self).held(role))
    }
  }

  for role, cue in orders { @send(role, cue) }
  for role, cue in orders {
    @wait_for(role)
    edit member = @members.get(role) else panic("only a living actor is cued")
    member.held = cue.usage() else member.held
  }
}

fn Cast.send(self, role: Int, cue: Cue) {
  if Net.write(@member(role).line, "{json.encode(cue)}\n") is not :sent { fail lost(role) }
}

// Returns once the actor has done as it was cued.
fn Cast.wait_for(self, role: Int) {
  claim if succeeds { Net.read returned :ok(_) }

  var answer = List<u8>()
  if Net.read(@member(role).line, edit answer, 1) is not :ok(_) { fail lost(role) }
}

// Returns once the actor has exited, and so has given back its memory and its scratch file.
pub fn Cast.dismiss(edit self, role: Int) {
  claim if succeeds { ProcessControl.wait_for_exit returned :exited }
  claim if succeeds {
    every other: Int {
      @held(other) == if other == role { none } else { (old self).held(other) }
    }
  }

  birth = @member(role).birth
  Net.close(@member(role).line)
  if ProcessControl.wait_for_exit(birth.pid, birth.time) is not :exited { fail lost(role) }
  _ = @members.swap_remove(role)
  @collect_exited()
}

// Kills any actors that are left, as there are after a failure.
pub fn Cast.close(edit self) {
  // Either call fails only for an actor that's gone already.
  for _, member in @members {
    _ = ProcessControl.signal_exact(member.birth.pid, member.birth.time, :kill)
  }

  for _, member in @members {
    _ = ProcessControl.wait_for_exit(member.birth.pid, member.birth.time)
  }

  @members.clear()
  @collect_exited()
}

fn Cast.collect_exited(edit self) {
  @brood.collect_exited()
  zombies.collect_orphans()
}

fn Cast.member(self, role: Int) -> read Member {
  @members.get(role) else panic("only a living actor is cued")
}

fn lost(role: Int) -> error.Error { error.other("playback lost its process {role}") }
