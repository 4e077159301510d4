// Short ways for tests to write a deck's parts.
import ./deck { Card, Limit, Need }

// `roles` has a word for each role.
pub fn card(copies: Size, roles: Str) -> Card {
  Card { name: "Card", copies, roles: roles.words().map(role => "{role}") }
}

pub fn need(count: Size, role: Str) -> Need { Need { role, count } }

pub fn limit(count: Size, role: Str) -> Limit { Limit { role, count } }
