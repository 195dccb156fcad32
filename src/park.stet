// One taxi park: the players who have gathered there. Its methods add to `mail` what each player
// should be told.
import ./command { Name }
import ./game { max_players }

pub data Letter { to: Name, text: Text }

pub type Park { pub readonly members: List<Name> = [] }
  claim @members.size <= max_players

pub type JoinRefusal = name_taken | park_full

pub table JoinRefusal.explanation(self) -> Str {
  :name_taken => "someone in that park has that name"
  :park_full  => "that park is full. Try another, with join NAME PARK"
}

pub fn Park.new() -> Park { Park {} }

fn Park.announce(self, text: Str, edit mail: List<Letter>) {
  for member in @members { mail.push(Letter { to: member, text }) }
}

pub fn Park.join(edit self, name: Name, edit mail: List<Letter>) fails JoinRefusal {
  if @members.has(name) { fail JoinRefusal.name_taken }
  if @members.size >= max_players { fail JoinRefusal.park_full }
  @members.push(name)
  @announce("{name} pulls in. Here: {@members.join(", ")}.\n", edit mail)
}

pub fn Park.leave(edit self, name: Name, edit mail: List<Letter>) {
  @members.retain(member => member != name)
  @announce("{name} has gone home.\n", edit mail)
}
