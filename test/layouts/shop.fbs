// Has every kind of field, and several ways to reach each kind of part.
table Shop { first: Item; items: [Item]; name: string; extra: Extra; count: long; }
table Item { flag: bool; name: string; tags: [string]; points: [Point]; maker: Maker; at: Point; }
table Maker { name: string; year: short; }
struct Point { x: byte; y: double; }
union Extra { Item, Maker, string }
root_type Shop;
