{
  "rails": [
    {
      "name": "Press",
      "length_mm": 200.0,
      "modules": [
        {
          "id": 2,
          "part": "AI1",
          "names": []
        },
        {
          "id": 7,
          "part": "DI3",
          "names": [
            [
              1,
              "Guard closed"
            ]
          ]
        },
        {
          "id": 9,
          "part": "DO9",
          "names": []
        },
        {
          "id": 1,
          "part": "DI3",
          "names": []
        }
      ]
    },
    {
      "name": "Spare",
      "length_mm": 200.0,
      "modules": []
    },
    {
      "name": "Door",
      "length_mm": 200.0,
      "modules": [
        {
          "id": 4,
          "part": "DI3",
          "names": []
        },
        {
          "id": 3,
          "part": "AO2",
          "names": []
        },
        {
          "id": 8,
          "part": "AI1",
          "names": []
        },
        {
          "id": 5,
          "part": "DI3",
          "names": []
        },
        {
          "id": 6,
          "part": "DO9",
          "names": []
        }
      ]
    }
  ],
  "installed": {
    "rails": [
      {
        "name": "Press",
        "length_mm": 200.0,
        "modules": [
          {
            "id": 7,
            "part": "DI3",
            "names": [
              [
                1,
                "Guard closed"
              ]
            ]
          },
          {
            "id": 2,
            "part": "AI1",
            "names": []
          },
          {
            "id": 9,
            "part": "DO9",
            "names": []
          },
          {
            "id": 1,
            "part": "DI3",
            "names": []
          }
        ]
      },
      {
        "name": "Spare",
        "length_mm": 200.0,
        "modules": []
      },
      {
        "name": "Door",
        "length_mm": 200.0,
        "modules": [
          {
            "id": 4,
            "part": "DI3",
            "names": []
          },
          {
            "id": 3,
            "part": "AO2",
            "names": []
          },
          {
            "id": 8,
            "part": "AI1",
            "names": []
          },
          {
            "id": 5,
            "part": "DI3",
            "names": []
          },
          {
            "id": 6,
            "part": "DO9",
            "names": []
          }
        ]
      }
    ],
    "catalog": {
      "parts": [
        {
          "code": "DI3",
          "description": "Three inputs",
          "kind": "digital_input",
          "channels": 3,
          "width": 8.0,
          "voltage": {
            "volts": 24.0,
            "supply": "direct"
          },
          "draw": 400
        },
        {
          "code": "DO9",
          "description": "Nine outputs",
          "kind": "digital_output",
          "channels": 9,
          "width": 12.5,
          "voltage": {
            "volts": 24.0,
            "supply": "alternating"
          },
          "draw": 700
        },
        {
          "code": "AI1",
          "description": "One probe",
          "kind": "analog_input",
          "channels": 1,
          "width": 8.0,
          "voltage": {
            "volts": 24.0,
            "supply": "direct"
          },
          "draw": 600
        },
        {
          "code": "AO2",
          "description": "Two setpoints",
          "kind": "analog_output",
          "channels": 2,
          "width": 8.0,
          "voltage": {
            "volts": 24.0,
            "supply": "direct"
          },
          "draw": 500
        }
      ],
      "feeds": [
        {
          "code": "WIDE",
          "description": "Wide feed",
          "width": 20.0,
          "voltage": {
            "volts": 24.0,
            "supply": "direct"
          },
          "rating": 1500
        },
        {
          "code": "STRONG",
          "description": "Strong feed",
          "width": 10.0,
          "voltage": {
            "volts": 24.0,
            "supply": "direct"
          },
          "rating": 1200
        },
        {
          "code": "WEAK",
          "description": "Weak feed",
          "width": 10.0,
          "voltage": {
            "volts": 24.0,
            "supply": "direct"
          },
          "rating": 1000
        },
        {
          "code": "AC",
          "description": "AC feed",
          "width": 15.0,
          "voltage": {
            "volts": 24.0,
            "supply": "alternating"
          },
          "rating": 1400
        }
      ]
    }
  }
}
