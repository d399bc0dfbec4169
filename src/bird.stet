// A member's bird, as it's stored between flights.
import server/store
import ./breed { Build, Temper }
import ./loft { Name }

pub type Bird { pub readonly name: Name, pub readonly build: Build, pub readonly temper: Temper }

pub Bird is store.Row, Equal

pub fn Bird.new(take name: Name, build: Build, temper: Temper) -> Bird {
  Bird { name, build, temper }
}
