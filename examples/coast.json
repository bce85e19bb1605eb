{
  "source": {"width": 12000, "height": 12000, "bytes_per_pixel": 8, "scenes": 240},
  "safe_swaps": [["crop", "smooth"], ["crop", "shrink"], ["crop", "calibrate"]],
  "products": [
    {
      "name": "Harbor",
      "steps": [
        {"calibrate": 105},
        {"smooth": 4},
        {"crop": {"x": 2000, "y": 7000, "width": 3000, "height": 2000}}
      ]
    },
    {
      "name": "Farmland",
      "steps": [
        {"calibrate": 105},
        {"smooth": 2},
        {"shrink": 2.5},
        {"crop": {"x": 6001, "y": 1000, "width": 5000, "height": 4000}}
      ]
    },
    {
      "name": "Overview",
      "shared_steps": 1,
      "steps": [{"calibrate": 105}, {"shrink": 8}, {"sharpen": 1}]
    }
  ]
}
