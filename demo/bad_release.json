{
  "acme": [{"on": "apply", "step": "unique_number", "effect": {"error": "duplicate key"}}],
  "birch": [{"on": "apply", "step": "unique_number", "effect": {"error": "duplicate key"}}],
  "cobalt": [{"on": "apply", "step": "unique_number", "effect": {"error": "duplicate key"}}],
  "ember": [{"on": "apply", "step": "unique_number", "effect": {"error": "duplicate key"}}],
  "fjord": [{"on": "apply", "step": "unique_number", "effect": {"error": "duplicate key"}}]
}
