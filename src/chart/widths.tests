// How wide a browser draws each character, as a percentage of the font's size, rounded up. These
// were measured in Liberation Sans, which has Arial's widths.
const regular_widths = """
  20:' 23:ijlι 26:| 28:!,./:;I[\\]ft·Ι 34:()-`r\{} 36:" 37:г 39:* 40:τ 44:к 45:εζξ 46:зт 47:^
  49:ς 50:Jcksvxyzγκλνсух 51:э 53:χчь 54:в 55:υГпя
  56:#$0123456789?L_abdeghnopquéñöΓδηθοаеийнор 57:ρ 58:αβμбц 59:+<=>~Кдл 61:З 62:FTZßΖΣΤσТ
  63:ъ 64:У 65:Ξφ 66:БЛЬ 67:&ABEKPSVXYÉΑΒΔΕΚΛΡΥΧАВЕРХЧж 68:Д 69:πм 72:ψИЙПЭы 73:CDHNRUwΗΝΠНСЯ
  74:©Ц 75:Ωю 76:Ф 78:GOQÖΘΟО 79:ω 80:ΦЪ 81:ш 82:њ 83:фщ 84:MmΜΨМ 89:%æЫ 91:љ 92:Ш 93:Ж 94:Щ
  95:Wœ 100:ÆŒ—…™→ 101:Ю 102:@ 103:� 106:Љ 108:№ 125:😀
  """

const bold_widths = """
  24:' 28:,./I\\ijl|·Ιι 34:!()-:;[]`ft 39:*r\{} 42:г 45:ξτ 46:ζ 48:"ε 49:т 50:zзк 52:ς 55:θ
  56:#$0123456789J_aceksvxyéγκλνаесухэ 57:Г 58:χ 59:+<=>^~υчя 60:Σ 61:ΓβδКнп
  62:?FLTZbdghnopqußñöΖΤαημορТбвийорць 63:ЗУ 64:дл 65:Ξ 67:EPSVXYÉΕΛΡΥΧЕРХ 69:σ 71:ЛЧж
  72:ΔφБДИЙПЬЭЯ 73:&ABCDHKNRUΑΒΗΚΝΠАВНСЦъ 74:©м 76:ψ 77:π 78:GOQwÖΘΟО 81:ΨΩ 83:Φ 84:MΜМш
  85:ωщ 86:Фыю 87:Ъ 88:ф 89:%mæ 91:Жњ 95:Wœ 97:љ 98:@Ы 100:ÆŒ—…™→ 101:Ш 102:Щ 103:� 104:Ю
  110:Љ 112:№ 125:😀
  """

pub fn measured(is_bold: Bool) -> Map<Char, Int> {
  var widths = Map<Char, Int>()
  for entry in (if is_bold { bold_widths } else { regular_widths }).words() {
    (digits, some(chars)) = entry.cut(':') else panic("an entry has a colon")
    drawn = digits.to_int() else panic("an entry has a width")
    for char in chars.chars { widths[char] = drawn }
  }

  widths
}
