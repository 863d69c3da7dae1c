@import "stet/look";

@palette { color: #e8b64c; gray: neutral }

#scene { width: 600px }
