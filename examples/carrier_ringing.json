{
  "time_zone": "Europe/London",
  "start": "welcome",
  "operator": "customer_care",
  "max_failures": 6,
  "steps": {
    "welcome": { "type": "notice", "kind": "full", "prompt": "welcome", "next": "offers" },
    "offers": { "type": "notice", "prompt": "latest_offers", "next": "main" },
    "main": {
      "type": "menu",
      "prompt": "main_menu",
      "keys": { "1": "account", "2": "support", "0": "customer_care", "*": "main" }
    },

    "account": {
      "type": "number",
      "prompt": "enter_account_then_hash",
      "min_digits": 4,
      "max_digits": 8,
      "next": "bills",
      "retry": { "silence_seconds": 8, "give_up": "billing" }
    },
    "bills": {
      "type": "menu",
      "prompt": "bills_menu",
      "keys": { "1": "payment_terms", "2": "billing", "*": "main" }
    },
    "payment_terms": { "type": "notice", "kind": "mandatory", "prompt": "payment_terms", "next": "agree" },
    "agree": { "type": "menu", "prompt": "press_1_to_agree", "keys": { "1": "billing", "*": "main" } },

    "support": {
      "type": "menu",
      "prompt": "support_menu",
      "keys": { "1": "lost_phone", "2": "coverage", "0": "customer_care", "*": "main" },
      "retry": { "tries": 2, "give_up": "main" }
    },
    "coverage": { "type": "ending", "prompt": "see_coverage_map_goodbye" },

    "billing": {
      "type": "department",
      "line": "2001",
      "hours": [{ "days": ["mon", "tue", "wed", "thu", "fri"], "from": "09:00", "to": "17:30" }],
      "holidays": ["2027-12-27", "2027-12-28"],
      "closed": "now_closed",
      "ring": { "seconds": 15, "tries": 2, "overflow": "customer_care" }
    },
    "customer_care": {
      "type": "department",
      "line": "2000",
      "hours": [
        { "days": ["mon", "tue", "wed", "thu", "fri"], "from": "08:00", "to": "21:00" },
        { "days": ["sat", "sun"], "from": "09:00", "to": "17:00" }
      ],
      "holidays": ["2027-12-25"],
      "closed": "now_closed",
      "ring": { "overflow": "billing" }
    },
    "lost_phone": { "type": "department", "line": "2999", "ring": { "overflow": "support" } },
    "now_closed": { "type": "notice", "kind": "full", "prompt": "that_team_is_closed", "next": "main" }
  }
}
