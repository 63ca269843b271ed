{
  "maize-plant": {"crop": "maize", "recording": "MAIZE_PLANT", "from_day": -7, "to_day": 0},
  "maize-npk": {"crop": "maize", "recording": "NPK", "from_day": 7, "to_day": 21, "after": ["maize-plant"]},
  "maize-weed": {"crop": "maize", "recording": "WEED", "from_day": 14, "to_day": 28},
  "maize-armyworm": {"crop": "maize", "recording": "ARMYWORM", "from_day": 10, "to_day": 16},
  "maize-urea": {"crop": "maize", "recording": "UREA", "from_day": 28, "to_day": 42, "after": ["maize-npk", "maize-weed"]},
  "cassava-stems": {"crop": "cassava", "recording": "STEMS", "from_day": -14, "to_day": 0},
  "cassava-gaps": {"crop": "cassava", "recording": "GAPS", "from_day": 14, "to_day": 28, "after": ["cassava-stems"]},
  "cassava-weed": {"crop": "cassava", "recording": "WEED", "from_day": 14, "to_day": 28}
}
