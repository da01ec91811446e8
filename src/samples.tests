// Short ways to write times and documents in tests.
import ./names { Language }
import ./translation { Translation }

pub fn words(language: Language) -> Translation {
  Translation { language, title: "title in {language}", body: "body in {language}" }
}
