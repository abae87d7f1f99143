# Takes the recipe from README.md, so that what's tested is what the owner will copy.
import pathlib
import re

TEXT = (pathlib.Path(__file__).resolve().parent.parent / "README.md").read_text()


def save_recipe():
    [recipe] = re.findall(r"^```python\n(.*?)^```", TEXT, re.MULTILINE | re.DOTALL)
    pathlib.Path("move.py").write_text(recipe)
