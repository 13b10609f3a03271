// What an experiment does to customers. Clashes and approvals depend on this and nothing else.
import ./audience { Audience }
import ./period { Period }

// A setting has just one spelling, so a capital or a stray space can't hide a clash.
pub type SettingKey = Text
  where 1 <= it.size <= 60 and it.bytes.all(byte => byte is 'a'..='z' | '0'..='9' | '.' | '_'),
    "Use up to 60 lowercase letters, digits, dots and underscores, as in checkout.button_color."

pub type TrialValue = Text
  where 1 <= it.char_count() <= 80 and it.trim() == it,
    "Enter a value of up to 80 characters, with no space at either end."

pub data Trial { setting: SettingKey, value: TrialValue, audience: Audience, period: Period }
