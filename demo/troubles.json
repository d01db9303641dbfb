{
  "acme": [{"on": "apply", "step": "add_cents", "effect": "busy", "times": 2}],
  "birch": [{"on": "apply", "step": "drop_total", "effect": "lost_reply", "times": 1}],
  "cobalt": [{"on": "apply", "step": "unique_number", "effect": {"error": "duplicate key"}}],
  "ember": [{"on": "apply", "step": "unique_number", "effect": {"error": "duplicate key"}}],
  "fjord": [{"on": "apply", "effect": {"slow": 300}}]
}
