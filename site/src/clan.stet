// What tells one family from another, which is its surname and the color that it wears.
import json { Json }
import ./naming
import ./paper { Spot }

// Feng comes first, since it's said to have been Nuwa's own surname.
const surnames: List<Text> = naming.words_of("""
  Feng Jiang Yao Ji Li Wang Zhang Liu Chen Yang Huang Zhao Wu Zhou Xu Sun Ma Zhu Hu Guo
  He Lin Gao Luo Zheng Liang Xie Song Tang Han Deng Cao Peng Zeng Xiao Tian Dong Pan Yuan Cai
  Yu Du Ye Cheng Wei Su Ding Ren Shen Lu Cui Zhong Tan Fan Jin Shi Liao Jia Xia Fu
  Fang Bai Zou Meng Xiong Qin Qiu Yin Xue Yan Duan Lei Hou Long Tao Gu Mao Hao Gong Shao
  """)

pub table Dye | color: Str {
  red         | "#c4452f"
  blue        | "#37729e"
  gold        | "#dba336"
  jade        | "#3f8f72"
  plum        | "#8c4f80"
  orange      | "#dd7f3e"
  sky         | "#6fa9b0"
  rose        | "#d98088"
  olive       | "#7f913f"
}

pub Dye is Json

// Families are numbered in the order that they formed.
pub data Clan is Json { number: Size, wears: Dye }

pub fn Clan.surname(self) -> Text { surnames[@number % surnames.size] }

// Once the surnames run out they're used again, as in "Feng family no. 2".
pub fn Clan.title(self) -> Text {
  round = @number / surnames.size + 1
  if round == 1 { "{@surname()} family" } else { "{@surname()} family no. {round}" }
}

pub fn Clan.dye(self) -> Text { @wears.color }

pub data Wearer { dye: Dye, spot: Spot }

// The color whose nearest wearer is farthest from a spot, or the first of those if it's a tie.
pub fn farthest_dye(spot: Spot, wearers: [Wearer]) -> Dye {
  // Wherever this color is worn, every other is worn at least as near.
  claim every wearer in wearers {
    wearer.dye != result or every dye: Dye {
      any other in wearers {
        other.dye == dye and other.spot.squared_distance(spot) <= wearer.spot.squared_distance(spot)
      }
    }
  }

  Dye.all.max_by(dye => room_for(dye, spot, wearers)) else panic("there are nine colors")
}

// The squared distance to a color's nearest wearer. One that nobody wears has more room than any.
fn room_for(dye: Dye, spot: Spot, wearers: [Wearer]) -> Int {
  claim every wearer in wearers {
    wearer.dye != dye or result <= wearer.spot.squared_distance(spot)
  }

  claim result == Int.max_value() or any wearer in wearers {
    wearer.dye == dye and result == wearer.spot.squared_distance(spot)
  }

  var room = Int.max_value()
  for wearer in wearers {
    if wearer.dye == dye { room = min(room, wearer.spot.squared_distance(spot)) }
  }

  room
}

// What a full name has in front of the given name. Someone who's alone has no surname yet.
pub fn before_given_name(clan: Clan?) -> Text {
  if clan is some(theirs) { "{theirs.surname()} " } else { "" }
}

// Someone who's alone wears undyed hemp.
pub fn dye_of(clan: Clan?) -> Text { clan?.dye() else "#b3a68f" }

expect before_given_name(none) == "" and before_given_name(Clan { number: 4, wears: :red }) == "Li "

test "no two families have the same title" {
  expect Set.of(List.filled_by(2500, number => Clan { number, wears: :red }.title())).size == 2500
}
