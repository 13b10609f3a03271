// What an experiment does to customers. Clashes and approvals depend on this and nothing else.
import time { Date }
import unicode
import ./audience { Audience, Customer }
import ./buckets { Split, unsplit }
import ./period { Period }

// A setting has just one spelling, so a capital or a stray space can't hide a clash.
pub type SettingKey = Text
  where 1 <= it.size <= 60 and it.bytes.all(byte => byte is 'a'..='z' | '0'..='9' | '.' | '_'),
    "Use up to 60 lowercase letters, digits, dots and underscores, as in checkout.button_color."

pub type TrialValue = Text
  where 1 <= it.char_count() <= 80 and it.trim() == it,
    "Enter a value of up to 80 characters, with no space at either end."

// This knows the spaces outside ASCII too, such as the no-break one that comes with pasted text. It
// isn't in TrialValue's `where`, since a value that has been saved with one must stay readable.
pub fn is_padded(value: Str) -> Bool { unicode.trim_where(value, c => "{c}".is_blank()) != value }

pub data Trial {
  setting: SettingKey,
  value: TrialValue,
  audience: Audience,
  period: Period,
  buckets: Split = unsplit,
}

// Whether this customer gets the trial's value on this day. The claims about clashes and approvals
// rest on this and `holds_back`, so they're spelled out, and share no helper with the code that
// they check.
pub spec fn Trial.applies_to(self, customer: Customer, day: Date) -> Bool {
  @is_aimed_at(customer, day) and @buckets.trial.first <= customer.bucket <= @buckets.trial.last
}

// Whether this customer is in the control group on this day, and so is promised the usual value.
pub spec fn Trial.holds_back(self, customer: Customer, day: Date) -> Bool {
  @is_aimed_at(customer, day)
    and @buckets.control is some(control)
    and control.first <= customer.bucket <= control.last
}

spec fn Trial.is_aimed_at(self, customer: Customer, day: Date) -> Bool {
  @audience.plans.has(customer.plan)
    and @audience.regions.has(customer.region)
    and customer.account_age >= @audience.ages.youngest
    and (if @audience.ages.oldest is some(oldest) { customer.account_age <= oldest } else { true })
    and day >= @period.first_day
    and day <= @period.last_day
}

// Whether this customer is in either group on this day.
pub fn Trial.reaches(self, customer: Customer, day: Date) -> Bool {
  claim result == (@applies_to(customer, day) or @holds_back(customer, day))

  @audience.has(customer) and @period.has(day) and @buckets.group_of(customer.bucket) is not none
}

// Whether everyone in one of this trial's groups on a day would have been in the same group of
// `other`, for the same setting and value.
pub spec fn Trial.adds_nothing_to(self, other: Trial) -> Bool {
  @setting == other.setting and @value == other.value and every customer: Customer {
    every day: Date {
      (not @applies_to(customer, day) or other.applies_to(customer, day))
        and (not @holds_back(customer, day) or other.holds_back(customer, day))
    }
  }
}

// Whether this is `other`, or a narrowing of it.
pub fn Trial.is_within(self, other: Trial) -> Bool {
  claim result == @adds_nothing_to(other)

  if @setting != other.setting or @value != other.value { return false }
  if @audience.someone_outside(other.audience) is some(newcomer) {
    prove @applies_to(Customer { ..newcomer, bucket: @buckets.trial.first }, @period.first_day)
    return false
  }

  if @buckets.bucket_outside(other.buckets) is some(bucket) {
    prove @reaches(@audience.typical_customer(bucket), @period.first_day)
    return false
  }

  spec anyone = @audience.typical_customer(@buckets.trial.first)
  prove @applies_to(anyone, @period.first_day) and @applies_to(anyone, @period.last_day)
  other.period.has(@period.first_day) and other.period.has(@period.last_day)
}
