// What everyone looks like. Each `age` is the teller's, and the others grow older alongside.
import ../rules/occasion { Listener }
import ./head { Head }
import ./person { Person, sweater_color }

pub const colin = Person {
  head: Head { skin: "#f6d2b4", hair: "#c9692f", haircut: :crop },
  shirt: "#5f9fd0",
  outfit: :shorts,
  shoulder_height: 80.0,
}

pub const edies_mother = Person {
  head: Head { skin: "#f2c9a8", hair: "#8d4424", haircut: :bun },
  shirt: "#7b4a80",
  outfit: :dress,
  shoulder_height: 168.0,
}

pub const big_boys = [
  Person { head: Head { skin: "#e6b58f", hair: "#2c2226", haircut: :crop }, shirt: "#a33d3a" },
  Person { head: Head { skin: "#f3cdac", hair: "#d8b45e", haircut: :mop }, shirt: "#44536e" },
  Person { head: Head { skin: "#ecc09c", hair: "#5b3b28", haircut: :crop }, shirt: "#ece4d0" },
]

// The striped sweater is how to recognize the teller at any age.
pub fn you(age: Int) -> Person {
  Person {
    head: aged(Head { skin: "#e8b78e", hair: "#4a3128", haircut: :mop }, age),
    shirt: sweater_color,
    outfit: if age < 14 { :shorts } else { :trousers },
    shoulder_height: if age < 14 { 112.0 } else { 150.0 },
    has_stripes: true,
  }
}

pub fn edie(age: Int) -> Person {
  Person {
    head: aged(Head { skin: "#f6d2b4", hair: "#b8552a", haircut: :braids }, age),
    shirt: "#3c9a92",
    outfit: :dress,
    shoulder_height: 108.0,
  }
}

pub fn listener(who: Listener, age: Int) -> Person {
  match who {
    :robin => Person {
      head: aged(Head { skin: "#f3cdac", hair: "#dcb558", haircut: :crop }, age),
      shirt: "#4f8a5b",
    }
    :sam => Person {
      head: aged(Head { skin: "#b97f56", hair: "#261c22", haircut: :curls }, age),
      shirt: "#8fa9dc",
    }
    :okafor => Person {
      head: aged(Head { skin: "#96603f", hair: "#1f181c", haircut: :bun }, age + 14),
      shirt: "#8a3558",
    }
    :wren => Person {
      head: Head { skin: "#d39c72", hair: "#3d2822", haircut: :curls },
      shirt: "#a685cc",
      shoulder_height: if age < 44 { 90.0 } else { 150.0 },
    }
  }
}

fn aged(head: Head, years: Int) -> Head {
  if years < 60 { return head }
  Head { ..head, hair: if years < 70 { "#a39c9c" } else { "#e6e2df" }, is_old: true }
}
