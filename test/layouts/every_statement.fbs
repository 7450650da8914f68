include "base.fbs";
namespace My.Game;  // A comment.
attribute "priority";
/* Another. */
enum Color : ubyte (bit_flags) { Red = 0, Green, Blue = -0x3 (old), }
union Any { Monster, Other: Base.Thing = 7 }
struct Grid (force_align: 16) { cells: [short:0x10]; }
table Monster {
  speed: float = -1.5e+3 (id: 1, priority: "a \" b");
  names: [string] = [] (id: "0", deprecated);
}
rpc_service Store { Get(Monster): Monster (streaming: "none"); }
file_identifier "MONS";
file_extension "mon";
root_type Monster;
