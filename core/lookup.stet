// Something that depends on a controller's value. Conditions treat all the values that they don't
// list alike, so there's an item for each listed value, and a usual one for all the others.

pub data Lookup<T: Plain> { listed: Map<u64, T> = Map(), usual: T }

pub inline fn Lookup.get(self, value: u64) -> T { @listed.get(value) else @usual }
