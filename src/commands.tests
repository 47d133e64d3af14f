expect parse(each("cancel", " Cancel \r")) == :tell(:cancel)
expect parse(each("snooze 90m", "SNOOZE  1h30m", "snooze 90 minutes")) == :tell(:snooze(90m))
expect parse("resume") == :tell(:resume)
expect parse("reset") == :tell(:reset)
expect parse("status") == :status
expect parse(each("c", "cancel that", "don't cancel", "help")) == :help
expect parse(each("snooze", "snooze 5", "snooze 0s", "snooze -1h", "snooze 99999999y")) == :help
expect parse(each("cancel 12", " CANCEL  12\r\n")) == :cancel_id(12)
expect parse(each("cancel -1", "cancel +1", "cancel 1 2", "cancel 1.0", "cancel1")) == :help
expect parse("cancel 18446744073709551618") == :help  // It doesn't wrap around to 2.
