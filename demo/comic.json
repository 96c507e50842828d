{
  "languages": [
    {
      "code": "en",
      "type_size": 7.0
    }
  ],
  "pages": [
    {
      "width": 170,
      "height": 260,
      "panels": [
        {
          "frame": {
            "left": 10,
            "top": 10,
            "width": 150,
            "height": 92
          },
          "balloons": [
            {
              "oval": {
                "box": {
                  "left": 18,
                  "top": 16,
                  "width": 32,
                  "height": 18
                }
              },
              "speaker": {
                "x": 36,
                "y": 61
              },
              "versions": {
                "en": {
                  "text": "The lighthouse has gone dark, and the ferry is due at nine."
                }
              }
            },
            {
              "oval": {
                "box": {
                  "left": 104,
                  "top": 20,
                  "width": 26,
                  "height": 14
                }
              },
              "speaker": {
                "x": 125,
                "y": 60
              },
              "versions": {
                "en": {
                  "text": "Then we'd better start rowing."
                }
              }
            }
          ]
        },
        {
          "frame": {
            "left": 10,
            "top": 106,
            "width": 73,
            "height": 58
          },
          "balloons": [
            {
              "oval": {
                "box": {
                  "left": 13,
                  "top": 108,
                  "width": 28,
                  "height": 16
                }
              },
              "speaker": {
                "x": 28,
                "y": 145
              },
              "versions": {
                "en": {
                  "text": "You do know how to row, don't you?"
                }
              }
            },
            {
              "oval": {
                "box": {
                  "left": 49,
                  "top": 112,
                  "width": 30,
                  "height": 17
                }
              },
              "speaker": {
                "x": 66,
                "y": 147
              },
              "versions": {
                "en": {
                  "text": "I once read a very good book about it."
                }
              }
            }
          ]
        },
        {
          "frame": {
            "left": 87,
            "top": 106,
            "width": 73,
            "height": 62
          },
          "balloons": [
            {
              "oval": {
                "box": {
                  "left": 112,
                  "top": 109,
                  "width": 22,
                  "height": 12
                }
              },
              "speaker": {
                "x": 125,
                "y": 146
              },
              "versions": {
                "en": {
                  "text": "Give me the oars."
                }
              }
            }
          ]
        },
        {
          "frame": {
            "left": 10,
            "top": 172,
            "width": 150,
            "height": 78
          },
          "balloons": [
            {
              "oval": {
                "box": {
                  "left": 20,
                  "top": 182,
                  "width": 30,
                  "height": 16
                }
              },
              "speaker": {
                "x": 39,
                "y": 224
              },
              "versions": {
                "en": {
                  "text": "Was the sea always this far up?"
                }
              }
            },
            {
              "oval": {
                "box": {
                  "left": 116,
                  "top": 188,
                  "width": 22,
                  "height": 12
                }
              },
              "speaker": {
                "x": 129,
                "y": 222
              },
              "versions": {
                "en": {
                  "text": "Less talk. More bailing!"
                }
              }
            }
          ]
        }
      ],
      "faces": [
        {
          "left": 24,
          "top": 48,
          "width": 24,
          "height": 26
        },
        {
          "left": 112,
          "top": 46,
          "width": 26,
          "height": 28
        },
        {
          "left": 14,
          "top": 128,
          "width": 28,
          "height": 34
        },
        {
          "left": 52,
          "top": 132,
          "width": 28,
          "height": 30
        },
        {
          "left": 104,
          "top": 126,
          "width": 42,
          "height": 40
        },
        {
          "left": 30,
          "top": 215,
          "width": 18,
          "height": 18
        },
        {
          "left": 120,
          "top": 212,
          "width": 18,
          "height": 20
        }
      ]
    }
  ]
}
