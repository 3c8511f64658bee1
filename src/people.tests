// These let a test of one module act as someone without signing in.
pub fn volunteer_named(name: Name) -> Person { Person { name, role: :volunteer } }
pub fn committee_member() -> Person { Person { name: "kapitan", role: :committee } }
